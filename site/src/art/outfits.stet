// What everybody wears. Most of the detail is at the collar, since a parcel hides the rest.
import ../rules/cast { Person }

pub table cloth(person: Person) -> Literal {
  :nurse or :baker or :captain => "white"
  :judge or :trombonist or :tailor or :baby or :engineer or :grocer or :florist => "var(--tint)"
  else                         => "var(--pale)"
}

pub view Outfit(person: Person) {
  <path
    fill={cloth(person)}
    d="M-42 6 L-44 -84 Q-44 -104 -12 -108 Q0 -98 12 -108 Q44 -104 44 -84 L42 6 Z"
  />
  match person {
    :judge => {
      <Lapels/>
      <path class="blank" d="M-3 -102 L-11 -72 H-1 L0 -102 L1 -72 H11 L3 -102 Z"/>
    }
    :trombonist => {
      <Lapels/>
      <path class="deep" d="M-13 -106 L13 -92 V-106 L-13 -92 Z"/>
    }
    :tailor => {
      <Lapels/>
      <Tie/>
    }
    :engineer => {
      <Lapels/>
      <path d="M-10 -102 L0 -84 L10 -102"/>
      <circle class="solid" cy="-82" r="4"/>
    }
    :postman => {
      <Tie/>
      <Collar/>
      <path class="tint" d="M-28 -80 h16 v16 h-16 Z M12 -80 h16 v16 h-16 Z"/>
    }
    :baker => {
      <path
        class="tint"
        d="M-14 -109 Q0 -100 14 -109 Q14 -96 0 -94 L12 -82 H-12 L0 -94 Q-14 -96 -14 -109 Z"
      />
      <path d="M-18 -82 V0 M18 -82 V0" stroke-width="5" stroke-dasharray="0 18"/>
    }
    :nurse => {
      <path d="M0 -88 V-24" stroke-width="5" stroke-dasharray="0 15"/>
      <path class="solid" d="M-42 -20 H42 V-8 H-42 Z"/>
      <Collar/>
    }
    :student => {
      <path class="solid" d="M-27 -104 l9 -2 V-76 H18 V-106 l9 2 V-60 L42 6 H-42 L-27 -60 Z"/>
      <Collar/>
    }
    :dancer => {
      <path d="M-22 -96 V4 M-16 -90 V4 M22 -96 V4 M16 -90 V4" stroke="var(--solid)"/>
      <path d="M0 -86 V0" stroke-width="4" stroke-dasharray="0 16"/>
      <Collar/>
    }
    :captain => <path
      d="M-38 -90 {"h76 m-76 15 ".repeat(7)}"
      stroke="var(--solid)"
      stroke-width="6"
    />
    :baby => <path class="beads" d="M-22 -100 Q0 -78 22 -100 M-34 -30 H34 M-34 -16 H34"/>
    :grocer | :granny | :florist => <Ruffle/>
  }
}

view Lapels() {
  <path class="blank" d="M-12 -108 Q0 -98 12 -108 L14 -90 L0 -50 L-14 -90 Z"/>
  <path
    class="solid"
    d="M-13 -108 L-27 -92 L-19 -86 L-23 -80 L0 -46 Z M13 -108 L27 -92 L19 -86 L23 -80 L0 -46 Z"
  />
  <path d="M0 -46 V6 M6 -34 h1 M6 -18 h1"/>
}

view Collar() {
  <path
    class="blank"
    d="M0 -101 L-13 -111 L-21 -103 L-12 -89 Z M0 -101 L13 -111 L21 -103 L12 -89 Z"
  />
}

view Tie() {
  <path class="deep" d="M-4 -101 H4 L2 -94 L6 -62 L0 -54 L-6 -62 L-2 -94 Z"/>
}

// The flounce of a karabela dress, with a string of beads.
view Ruffle() {
  <path
    class="blank"
    d="M-36 -100 Q-42 -82 -28 -80 Q-24 -68 -11 -73 Q0 -63 11 -73 Q24 -68 28 -80 Q42 -82 36 -100 L12 -108 H-12 Z"
  />
  <path class="solid" d="M-11 -109 L-23 -105 Q0 -68 23 -105 L11 -109"/>
  <path class="beads" d="M-13 -104 Q0 -86 14 -105"/>
  <path class="solid" d="M-42 -22 H42 V-10 H-42 Z"/>
}

pub view Legs(person: Person) {
  if person.their == "her" and person != :engineer {
    <path class="solid" d="M-23 70 L-20 110 H-9 L-7 70 Z M23 70 L20 110 H9 L7 70 Z"/>
    <path fill={cloth(person)} d="M-42 0 L-56 76 Q0 90 56 76 L42 0 Z"/>
    <path d="M-49 64 {"l7 8 l7 -8 ".repeat(7)}" stroke="var(--solid)" stroke-width="3"/>
  } else {
    <path
      class="tint"
      d="M-42 0 L-30 108 H-6 L0 28 L6 108 H30 L42 0 Z M-20 24 L-18 100 M20 24 L18 100"
    />
  }
  <path class="deep" d="M-7 108 V119 H-38 Q-38 109 -22 108 Z M7 108 V119 H38 Q38 109 22 108 Z"/>
}

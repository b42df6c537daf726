// Faces and hair, with the middle of the head at the origin. Hats are belongings, so they're in
// cargo.stet.
import ../rules/cast { Person }
import ../stage/baby { babys_head_radius }

// The face that goes with a passenger's name, which for the baby isn't her mother's.
pub view Face(person: Person) {
  if person == :baby {
    <g transform="translate(0 -17) scale(1.15)"><Baby gaze={0.0}/></g>
  } else {
    <Head person={person} gaze={0.0}/>
  }
}

pub view Head(person: Person, gaze: F64) {
  <HairBehind person={person}/>
  <path class="solid" d="M-25 -4 a6 7 0 1 0 0 13 M25 -4 a6 7 0 1 1 0 13"/>
  <path class="solid" d="M-26 -4 Q-26 -32 0 -32 T26 -4 Q26 31 0 32 Q-26 31 -26 -4 Z"/>
  <Hair person={person}/>
  if person.their == "her" {
    <circle class="blank" cx="-28" cy="13" r="4"/>
    <circle class="blank" cx="28" cy="13" r="4"/>
  }
  <g transform="translate({gaze * 5.0} 0)">
    <path d="M-10 -1 v2 M10 -1 v2" stroke-width="5"/>
    <path d="M-16 -9 q5 -3 10 -1 M16 -9 q-5 -3 -10 -1 M-4 10 q4 3 8 0"/>
    <path class="blank" d="M-8 18 Q0 20 8 18 Q0 28 -8 18 Z" stroke-width="1.5"/>
    <Features person={person}/>
  </g>
}

view HairBehind(person: Person) {
  match person {
    :judge => <path class="deep" d="M-30 18 Q-46 4 -32 -20 Q0 -48 32 -20 Q46 4 30 18 Z"/>
    :nurse => <circle class="deep" cx="25" cy="-20" r="14"/>
    :florist => <circle class="deep" cy="-8" r="38"/>
    :engineer => <path
      d="M-24 -18 Q-38 10 -34 44 M-22 0 Q-28 24 -24 48 M24 -18 Q38 10 34 44 M22 0 Q28 24 24 48"
      stroke-width="8"
      stroke-dasharray="2 6"
    />
    :student => for side in [-1, 1] {
      <g transform="scale({side} 1)">
        <circle class="deep" cx="30" cy="-24" r="14"/>
        <path class="blank" d="M22 -24 l-2 -14 l-9 7 Z l14 4 l-8 8 Z"/>
      </g>
    }
    :dancer => <path
      d="M-18 -26 Q-38 -20 -36 10 M-12 -30 Q-40 -36 -43 -8 M18 -26 Q38 -20 36 10 M12 -30 Q40 -36 43 -8"
      stroke-width="8"
    />
    else => {}
  }
}

view Hair(person: Person) {
  match person {
    :grocer => {
      <path class="pale" d="M22 -26 l20 -12 l-2 15 l8 10 Z"/>
      <path class="tint" d="M-27 -4 Q-38 -38 0 -38 T27 -4 Q16 -18 0 -19 T-27 -4 Z"/>
      <path class="beads" d="M-23 -20 Q0 -38 23 -20"/>
    }
    :baby => {
      <path class="pale" d="M-27 -4 Q-42 -42 0 -39 Q42 -42 27 -4 Q16 -14 0 -21 Q-16 -14 -27 -4 Z"/>
      <path d="M0 -21 Q12 -32 26 -33 M0 -21 Q-12 -32 -26 -33 M-29 -18 L-10 -28 M29 -18 L10 -28"/>
    }
    :granny => <path
      class="blank"
      d="M-26 0 a9 9 0 0 1 -4 -17 a11 11 0 0 1 14 -14 a12 12 0 0 1 16 -3 a12 12 0 0 1 16 3 a11 11 0 0 1 14 14 a9 9 0 0 1 -4 17 Q20 -18 0 -21 Q-20 -18 -26 0 Z"
    />
    :tailor => <path
      class="blank"
      d="M-26 0 Q-33 -16 -20 -24 Q-19 -10 -26 0 Z M26 0 Q33 -16 20 -24 Q19 -10 26 0 Z"
    />
    :postman => <path class="deep" d="M-26 -4 L-28 -36 H28 L26 -4 L20 -19 H-20 Z"/>
    :baker | :trombonist | :captain | :dancer => <path
      class="deep"
      d="M-26 -2 Q-32 -36 0 -36 T26 -2 L20 -19 Q0 -23 -20 -19 Z"
    />
    else => <path class="deep" d="M-26 0 Q-32 -36 0 -36 T26 0 Q20 -18 4 -22 Q-18 -18 -26 0 Z"/>
  }
  if person == :nurse {
    <path class="blank" d="M-19 -22 L-24 -39 Q0 -46 24 -39 L19 -22 Q0 -27 -19 -22 Z"/>
    <path d="M0 -38 v9 M-4.5 -33.5 h9" stroke="var(--solid)" stroke-width="3.5"/>
  }
  if person == :florist { <path class="beads" d="M-28 -16 Q0 -46 28 -16"/> }
}

view Features(person: Person) {
  if person is :judge | :granny | :tailor {
    <path class="glint" d="M-2 0 a9 8 0 1 0 0 0.1 M2 0 a9 8 0 1 1 0 0.1 M-2 -1 h4"/>
  }
  match person {
    :baker => <path
      class="deep"
      d="M0 13 Q-10 10 -18 15 Q-10 21 0 16 Q10 21 18 15 Q10 10 0 13 Z"
      stroke-width="1"
    />
    :trombonist => <path class="deep" d="M-10 15 Q0 13 10 15 M-5 28 h10 l-5 8 Z"/>
    :captain => <path class="blank" d="M-24 8 Q-26 42 0 42 T24 8 Q18 28 0 28 T-24 8 Z"/>
    else => {}
  }
}

pub view Baby(gaze: F64) {
  <path d="M-12 24 l-14 14 M12 24 l15 12" stroke="var(--solid)" stroke-width="9"/>
  <path class="blank" d="M-12 14 H12 L22 54 q-5 8 -11 0 q-5 8 -11 0 q-5 8 -11 0 q-5 8 -11 0 Z"/>
  <circle class="deep" cx="-14" cy="-15" r="6"/>
  <circle class="deep" cx="14" cy="-15" r="6"/>
  <circle class="solid" r={babys_head_radius}/>
  <path transform="translate({gaze * 3.0} 0)" d="M-2 -18 q6 4 0 8"/>
  <g class="eyes-and-mouth" transform="translate({gaze * 3.0} 0)">
    <path d="M-7 0 v1 M7 0 v1" stroke-width="4.5"/>
    <path d="M-4 9 q4 4 8 0"/>
  </g>
}

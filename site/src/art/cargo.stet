// The parcels. Each stands on the origin, and is wider than a fair share of the bench.
import ../rules/cast { Parcel }

pub view Cargo(parcel: Parcel) {
  match parcel {
    :rice => <Rice/>
    :tire => <Tire/>
    :kola => <Kola/>
    :chair => <RockingChair/>
    :sewing_machine => <SewingMachine/>
    :goat => <Goat/>
    :plantains => <Plantains/>
    :cake => <Cake/>
    :drum => <Drum/>
    :fish => <Fish/>
    :trombone => <TromboneCase/>
    :books => <Books/>
    :package => <Package/>
    :fan => <Fan/>
    :bag => <MedicalBag/>
    :radio => <Radio/>
    :hen => <Hen/>
    :pineapple => <Pineapple/>
    :globe => <Globe/>
    :bouquet => <Bouquet/>
    :coffee_pot => <CoffeePot/>
    :hard_hat => <HardHat/>
    :mango => <Mango/>
    :sunday_hat => <SundayHat/>
    :straw_hat => <StrawHat/>
  }
}

// Freight has a tag, and a belonging doesn't.
view Tag(x: Int, y: Int) {
  <g transform="translate({x} {y}) rotate(-24)">
    <path class="blank" d="M0 6 l7 6 v17 h-14 v-17 Z M0 0 v13 M-3 19 h6 M-3 24 h6"/>
  </g>
}

view Rice() {
  <path class="solid" d="M-10 -62 L-22 -77 Q0 -70 22 -77 L10 -62 Z"/>
  <path class="tint" d="M-10 -62 Q-52 -56 -46 -12 L-52 0 H52 L46 -12 Q52 -56 10 -62 Z"/>
  <rect class="blank" x="-33" y="-40" width="62" height="28" rx="5"/>
  <path
    d="M-26 -34 v16 q11 0 11 -8 t-11 -8 M-8 -34 v16 M0 -18 v-16 q10 0 10 4.5 t-10 4.5 l11 7 M20 -34 v16 M-12 -62 h24"
    stroke-width="3.5"
  />
  <Tag x={28} y={-62}/>
}

view Tire() {
  <circle class="deep" cy="-38" r="37"/>
  <circle class="solid" cy="-38" r="30"/>
  <circle cy="-38" r="34" stroke="var(--pale)" stroke-width="4" stroke-dasharray="1 9.68"/>
  <circle class="blank" cy="-38" r="17"/>
  <path d="M0 -47 h0 M9 -41 h0 M5 -31 h0 M-5 -31 h0 M-9 -41 h0" stroke-width="4.5"/>
  <Tag x={33} y={-58}/>
}

view Kola() {
  for x in [-33, -11, 11, 33] {
    <path
      class="pale"
      d="M{x - 9} -36 V-46 Q{x - 4} -54 {x - 4} -70 h8 Q{x + 4} -54 {x + 9} -46 V-36 Z"
    />
    <path d="M{x - 3} -72 h6" stroke-width="5"/>
  }
  <rect class="solid" x="-48" y="-38" width="96" height="38" rx="3"/>
  <path
    class="glint"
    d="M-37 -28 v18 M-26 -28 l-10 9 l10 9 M-12 -28 a7 9 0 1 0 0.1 0 M3 -28 v18 h10 M19 -10 l8 -18 l8 18 M22 -15 h10"
    stroke-width="3.5"
  />
  <Tag x={44} y={-50}/>
}

view RockingChair() {
  <path class="tint" d="M-24 -26 L-28 -4 h8 L-15 -26 Z M24 -26 L28 -4 h-8 L15 -26 Z"/>
  <path class="solid" d="M-54 -20 Q0 6 54 -22 l2 8 Q0 14 -56 -12 Z"/>
  <path class="pale" d="M-2 -32 L8 -70 L38 -66 L28 -30 Z M9 -33 L18 -68 M19 -32 L28 -67"/>
  <path class="solid" d="M3 -68 Q6 -80 24 -77 T42 -63 Z"/>
  <path class="tint" d="M-27 -32 V-50 h7 V-32 Z"/>
  <rect class="solid" x="-34" y="-55" width="48" height="8" rx="4"/>
  <rect class="solid" x="-34" y="-35" width="66" height="11" rx="5"/>
  <Tag x={39} y={-62}/>
}

view SewingMachine() {
  <rect class="pale" x="6" y="-74" width="12" height="15" rx="2"/>
  <path
    class="solid"
    d="M-44 -28 V-52 Q-44 -60 -34 -60 H26 Q40 -60 40 -46 V-10 H14 V-30 Q14 -40 4 -40 H-24 V-28 Z"
  />
  <path d="M-34 -28 V-13 h7"/>
  <ellipse class="tint" cx="46" cy="-44" rx="7" ry="19"/>
  <rect class="tint" x="-54" y="-11" width="108" height="11" rx="3"/>
  <path class="glint" d="M-32 -50 q7 -7 14 0 t14 0 t14 0 t14 0 M27 -36 v16"/>
}

view Goat() {
  <path class="solid" d="M42 -34 Q58 -40 58 -54 Q44 -50 36 -40 Z"/>
  <path
    class="tint"
    d="M-40 -46 L-16 -58 L-8 -42 H26 Q52 -40 50 -16 Q48 0 30 0 H-18 Q-40 -2 -40 -46 Z"
  />
  <path
    class="solid"
    d="M2 -42 H26 Q34 -24 16 -22 Q2 -24 2 -42 Z M-20 -10 H-48 V0 H-14 M36 -10 H8 V0 H30"
  />
  <path class="deep" d="M-38 -66 Q-38 -82 -24 -84 L-31 -66 Z M-53 -37 l2 14 l8 -13 Z"/>
  <path
    class="pale"
    d="M-58 -44 Q-50 -72 -32 -70 Q-16 -66 -22 -50 Q-34 -34 -52 -36 Q-59 -38 -58 -44 Z"
  />
  <path class="solid" d="M-25 -64 Q-6 -68 -2 -52 Q-18 -48 -25 -64 Z"/>
  <path d="M-40 -56 h1 M-55 -45 h0" stroke-width="5"/>
}

view Plantains() {
  for finger in -3..=3 {
    <path
      class={if finger % 2 == 0 { "tint" } else { "pale" }}
      transform="translate({finger * 11} -16) rotate({finger * 13})"
      d="M-6 0 Q-18 -28 2 -48 l5 1 Q2 -24 8 0 Z"
    />
  }
  <path class="solid" d="M-56 -24 H56 Q50 0 30 0 H-30 Q-50 0 -56 -24 Z"/>
  <path class="glint" d="M-42 -17 {"l7 10 l7 -10 ".repeat(6)}"/>
}

view Cake() {
  for tier in 0..3 {
    half = 45 - tier * 12
    top = -28 - tier * 22
    <rect class="pale" x={-half} y={top} width={half * 2} height="23" rx="3"/>
    <path
      class="solid"
      d="M{-half} {top} v6 {"q{F64(half) / 5.0} 13 {F64(half) / 2.5} 0 ".repeat(5)} v-6 Z"
    />
  }
  <path class="solid" d="M0 -73 C-22 -86 -6 -98 0 -87 C6 -98 22 -86 0 -73 Z"/>
  <rect class="tint" x="-56" y="-6" width="112" height="6" rx="3"/>
}

view Drum() {
  <path class="solid" d="M-34 -62 Q-38 -24 -18 -10 L-24 0 H24 L18 -10 Q38 -24 34 -62 Z"/>
  <path class="glint" d="M-30 -54 l10 30 l10 -28 l10 30 l10 -30 l10 28 l10 -30"/>
  <path d="M-35 -46 l-12 -9 M35 -46 l12 -9 M-18 -11 H18" stroke-width="5"/>
  <ellipse class="pale" cy="-62" rx="34" ry="10"/>
}

view Fish() {
  <path class="solid" d="M40 -24 L72 -48 Q62 -24 72 0 Z M-26 -44 L-12 -62 L26 -50 L30 -34 Z"/>
  <path class="tint" d="M-70 -22 Q-24 -76 50 -24 Q-20 22 -70 -22 Z"/>
  <path class="solid" d="M-30 -20 L-8 -22 L-14 -8 Z"/>
  <path d="M-38 -41 q12 18 0 35 M-68 -21 l11 2"/>
  <path class="glint" d="M-16 -42 q7 7 0 14 M0 -40 q7 7 0 14 q7 7 0 14 M16 -32 q7 7 0 14"/>
  <circle class="blank" cx="-50" cy="-28" r="4" stroke-width="3"/>
}

view TromboneCase() {
  <path d="M-18 -28 v-10 h28 v8" stroke-width="5"/>
  <path
    class="solid"
    d="M-72 -28 H14 Q44 -30 62 -54 Q80 -58 80 -26 Q80 4 62 2 Q44 -2 14 0 H-72 Q-88 -14 -72 -28 Z"
  />
  <path class="glint" d="M-74 -14 H72 M64 -44 q5 4 6 14"/>
  <path class="pale" d="M-50 -20 h10 v12 h-10 Z M26 -20 h10 v12 h-10 Z"/>
}

view Books() {
  <rect class="solid" x="-50" y="-21" width="98" height="21" rx="4"/>
  <rect class="tint" x="-40" y="-39" width="94" height="18" rx="4"/>
  <rect class="solid" x="-46" y="-58" width="84" height="19" rx="4"/>
  <path
    class="glint"
    d="M-40 -17 v13 M38 -17 v13 M-20 -10 h38 M-36 -54 v11 M28 -54 v11 M-18 -48 h28"
  />
  <path class="blank" d="M54 -35 H-30 q-5 5 0 10 H54"/>
}

view Package() {
  <rect class="tint" x="-48" y="-58" width="96" height="58" rx="3"/>
  <path d="M-48 -28 H48 M-8 0 V-58 c-30 -24 -30 6 0 0 c30 -24 30 6 0 0" stroke-width="3"/>
  <rect class="solid" x="24" y="-52" width="16" height="18"/>
  <path class="blank" d="M4 -22 h36 v16 h-36 Z M10 -14 h24"/>
}

view Fan() {
  <path class="solid" d="M-30 0 Q-28 -10 -6 -10 V-30 H6 V-10 Q28 -10 30 0 Z"/>
  <g transform="translate(0 -48)">
    <circle class="pale" r="34" stroke-width="3"/>
    for blade in 0..4 {
      <path class="solid" transform="rotate({blade * 90})" d="M0 0 Q-20 -28 2 -29 Q20 -24 0 0 Z"/>
    }
    <circle class="blank" r="6"/>
  </g>
}

view MedicalBag() {
  <path d="M-18 -50 q0 -16 18 -16 t18 16" stroke-width="6"/>
  <path
    class="solid"
    d="M-36 -52 H36 Q50 -36 50 -6 Q50 0 42 0 H-42 Q-50 0 -50 -6 Q-50 -36 -36 -52 Z"
  />
  <path class="blank" d="M-6 -42 h12 v11 h11 v12 h-11 v11 h-12 v-11 h-11 v-12 h11 Z"/>
}

view Radio() {
  <path d="M-24 -44 v-10 h48 v10 M36 -44 L54 -70" stroke-width="3"/>
  <rect class="solid" x="-48" y="-44" width="96" height="44" rx="7"/>
  for x in [-28, 28] {
    <circle class="pale" cx={x} cy="-21" r="14"/>
    <circle class="deep" cx={x} cy="-21" r="4"/>
  }
  <path class="glint" d="M-8 -34 h16 M-8 -24 h16 v13 h-16 Z"/>
}

view Hen() {
  <path class="solid" d="M18 -34 Q26 -72 42 -66 Q40 -58 54 -58 Q48 -48 58 -42 L38 -18 Z"/>
  <path
    class="deep"
    d="M-38 -62 q-4 -14 6 -10 q4 -12 9 -1 q11 -3 6 10 Z M-41 -58 l-12 5 l12 5 q-4 12 4 8 Z"
  />
  <path
    class="tint"
    d="M-41 -54 Q-42 -68 -27 -68 Q-14 -66 -12 -46 Q8 -34 34 -44 Q56 0 2 0 Q-50 0 -41 -54 Z"
  />
  <path
    class="pale"
    d="M-16 -30 Q6 -36 28 -28 Q20 -8 0 -10 Q-16 -12 -16 -30 Z M2 -25 h16 M0 -18 h12"
  />
  <circle class="deep" cx="-31" cy="-56" r="2"/>
}

view Pineapple() {
  <path
    class="solid"
    d="M-10 -44 L-30 -62 L-12 -58 L-16 -76 L-4 -64 L1 -80 L6 -64 L18 -75 L13 -57 L30 -62 L10 -44 Z"
  />
  <rect class="tint" x="-23" y="-50" width="46" height="50" rx="20"/>
  <path
    d="M-20 -38 L13 -4 M-8 -48 L22 -17 M-23 -21 L-3 0 M20 -38 L-13 -4 M8 -48 L-22 -17 M23 -21 L3 0"
    stroke-width="1.5"
  />
}

view Globe() {
  <path class="solid" d="M-24 0 Q0 -20 24 0 Z"/>
  <path d="M18 -78 A37 37 0 0 1 -18 -13" stroke-width="4"/>
  <circle class="pale" cy="-46" r="30"/>
  <path
    class="solid"
    d="M-22 -65 Q-6 -74 2 -66 L-8 -54 L-4 -46 Q14 -46 10 -34 L-2 -20 Q-12 -36 -9 -44 Q-24 -52 -22 -65 Z M22 -66 Q10 -54 29 -42 Q32 -56 22 -66 Z"
  />
}

view Bouquet() {
  <path
    class="solid"
    d="M-8 -22 Q-46 -18 -56 -44 Q-26 -48 -8 -22 M8 -22 Q46 -18 56 -44 Q26 -48 8 -22"
  />
  <path class="pale" d="M-32 -44 L-9 0 H9 L32 -44 Z M-14 -12 h28"/>
  for at, (x, y) in [(-28, -52), (28, -52), (0, -64), (0, -38)] key at {
    <g transform="translate({x} {y})">
      <path
        class="tint"
        d="M-6 -9 a7 7 0 1 1 12 0 a7 7 0 1 1 4 12 a7 7 0 1 1 -10 7 a7 7 0 1 1 -10 -7 a7 7 0 1 1 4 -12 Z"
      />
      <circle class="blank" r="5"/>
    </g>
  }
}

view CoffeePot() {
  <path d="M18 -44 q26 -2 22 16 q-2 12 -16 14" stroke-width="5"/>
  <path class="tint" d="M-22 -10 Q-38 -16 -44 -48 h9 Q-30 -30 -20 -28 Z M-17 -50 Q0 -70 17 -50 Z"/>
  <path class="solid" d="M-17 -50 H17 L27 0 H-27 Z"/>
  <path class="beads" d="M-14 -32 H16 M-17 -16 H20"/>
  <circle class="deep" cy="-63" r="3"/>
}

view HardHat() {
  <path class="tint" d="M-34 -6 Q-34 -40 0 -40 T34 -6 Z"/>
  <path class="solid" d="M-7 -43 h14 v28 h-14 Z M-42 -8 H42 q4 4 0 8 H-42 q-4 -4 0 -8 Z"/>
}

view Mango() {
  <path class="solid" d="M18 -42 Q38 -26 18 -6 Q0 6 -26 -4 Q-34 -12 -22 -20 Q-8 -52 18 -42 Z"/>
  <path class="tint" d="M17 -42 l4 -9 Q38 -64 50 -46 Q34 -40 21 -51"/>
  <path class="glint" d="M-10 -24 q6 -12 16 -12" stroke-width="3"/>
}

view SundayHat() {
  <path class="pale" d="M16 -22 Q20 -62 56 -62 Q50 -30 16 -22 L44 -52"/>
  <path class="solid" d="M-68 2 Q-50 -20 0 -18 T68 -14 Q50 6 0 0 Q-40 -2 -68 2 Z"/>
  <path class="tint" d="M-30 -13 Q-32 -44 0 -44 T30 -14 Q0 -6 -30 -13 Z"/>
  <path class="beads" d="M-24 -18 Q0 -12 14 -17"/>
  <circle class="blank" cx="22" cy="-21" r="10"/>
  <path d="M22 -21 q4 -4 -1 -5 q-6 3 -2 9 q7 2 9 -4"/>
}

view StrawHat() {
  <path class="tint" d="M-62 -14 Q0 -20 62 -14 Q50 2 0 1 T-62 -14 Z"/>
  <path class="pale" d="M-30 -12 L-24 -42 Q-12 -47 0 -41 Q12 -47 24 -42 L30 -12 Z"/>
  <path class="solid" d="M-28 -23 Q0 -18 28 -23 L30 -12 Q0 -6 -30 -12 Z"/>
  <path d="M-16 -33 h6 M-2 -30 h6 M12 -34 h6" stroke-width="1.5"/>
}

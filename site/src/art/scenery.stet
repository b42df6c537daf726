// The coast road. It's printed pale, so that it stays behind the tap-tap.

const width = 1360.0

// `distance` counts stops from the start. Nearer things go by faster, and the palms go by a whole
// number of times, so that none ever stands where people wait.
pub view Scenery(distance: F64) {
  <rect width={width} height="620" fill="var(--sky)"/>
  <circle cx="120" cy="96" r="58" fill="#ffdd70"/>
  <Passing laps={distance * 0.2}>
    <path
      d="M150 130 q4 -26 32 -22 q14 -26 44 -8 q30 -4 32 30 Z M1130 250 q6 -26 34 -20 q20 -30 50 -6 q34 -4 36 26 Z"
      fill="var(--paper)"
    />
    <path
      d="M0 350 C70 350 90 260 170 260 S300 340 380 340 S500 230 600 230 S760 370 850 370 S1020 280 1110 280 S1280 350 1360 350 V620 H0 Z"
      fill="#e2edb8"
    />
  </Passing>
  <rect y="470" width={width} height="140" fill="#cdeedb"/>
  <Passing laps={distance * 0.5}>
    <path
      d="M20 505 {"q12 -10 24 0 t24 0 m70 44 q12 -10 24 0 t24 0 m60 -44 ".repeat(6)}"
      fill="none"
      stroke="var(--paper)"
      stroke-width="4"
    />
    <Sailboat x={1270}/>
    <Sailboat x={520}/>
  </Passing>
  <rect y="596" width={width} height="500" fill="#f3dfae"/>
  <Passing laps={distance * 2.0}>
    <Palm x={70}/>
    <Palm x={700}/>
    <path d="M30 648 {"h70 m100 0 ".repeat(8)}" stroke="var(--paper)" stroke-width="5"/>
    <Verge/>
  </Passing>
}

// Draws its children twice, side by side, so that they can slide past without end.
view Passing(laps: F64, children: view()) {
  for lap in [-1, 0] {
    <g transform="translate({(laps.floor_mod(1.0) + F64(lap)) * width} 0)">children()</g>
  }
}

// The near side of the road, which shows only on a phone.
view Verge() {
  <path d="M0 790 {"q85 -26 170 0 ".repeat(8)} h1 V960 H0 Z" fill="#e2edb8"/>
  <path
    d="M0 940 {"a34 34 0 0 1 50 -26 a44 44 0 0 1 76 4 a30 30 0 0 1 44 22 ".repeat(8)} h1 V960 H0 Z"
    fill="#bfe0a0"
  />
  <path
    d="M40 934 {"h0 m48 -22 h0 m50 30 h0 m72 -8 ".repeat(8)}"
    stroke="#f5b57e"
    stroke-width="14"
    stroke-linecap="round"
  />
}

view Sailboat(x: Int) {
  <g transform="translate({x} 488)">
    <path d="M2 -4 V-78 Q34 -44 40 -4 Z M-4 -4 V-60 L-30 -4 Z" fill="var(--paper)"/>
    <path d="M-36 0 H44 L32 14 H-24 Z" fill="#f5b57e"/>
  </g>
}

view Palm(x: Int) {
  <g transform="translate({x} 210)" fill="#a9d68f">
    <path d="M-5 0 Q20 200 0 390 H22 Q36 200 5 0 Z" fill="#e3c583"/>
    for degrees in [-190, -150, -110, -65, -25, 20] {
      <path transform="rotate({degrees})" d="M0 0 Q44 -30 88 8 Q44 2 0 0"/>
    }
  </g>
}

// The sign painter's repertoire.

pub view Hibiscus(x: Int, y: Int, size: F64, petals: Literal) {
  <g transform="translate({x} {y}) scale({size})" stroke-width="2.5">
    for side in [-1, 1] {
      <path
        transform="scale({side} 1)"
        d="M18 6 Q38 -18 56 2 Q40 24 18 6 L46 3"
        fill="var(--lime)"
      />
    }
    for petal in 0..5 {
      <path
        transform="rotate({petal * 72})"
        d="M0 0 Q-26 -20 -12 -31 Q-5 -35 0 -31 Q5 -35 12 -31 Q26 -20 0 0"
        fill={petals}
      />
    }
    <circle r="7" fill="var(--paper)"/>
  </g>
}

// Half a sun, rising from the point given.
pub view Sunburst(x: Int, y: Int, radius: Int) {
  <g transform="translate({x} {y})">
    for ray in -3..=3 {
      <path
        transform="rotate({ray * 25})"
        d="M0 0 Q-24 {18 - radius} 0 {-radius} Q24 {18 - radius} 0 0"
        fill={if ray % 2 == 0 { "var(--lime)" } else { "var(--sun)" }}
      />
    }
    <path d="M-24 0 A24 24 0 0 1 24 0 Z" fill="var(--flame)"/>
  </g>
}

pub view Diamonds(x: Int, y: Int, count: Size) {
  <g stroke="none">
    <path d="M{x} {y} {"l13 -11 l13 11 l-13 11 Z m26 0 ".repeat(count)}" fill="var(--sun)"/>
    <path d="M{x + 7} {y} {"l6 -5 l6 5 l-6 5 Z m26 0 ".repeat(count)}" fill="var(--flame)"/>
  </g>
}

pub view Scallops(x: Int, y: Int, count: Size) {
  live every_other = "a10 10 0 0 0 20 0 Z m40 0 ".repeat(count / 2)

  <g stroke="none">
    <path d="M{x} {y} {@every_other}" fill="var(--flame)"/>
    <path d="M{x + 20} {y} {@every_other}" fill="var(--lime)"/>
  </g>
}

// The stalls. Each stands on the origin, and has its own paints, roofline and wares.
import ../rules/freight { Freight }
import ../rules/route { Stop }

data Paints { board: Literal, letters: Literal, trim: Literal, wall: Literal }

fn paints(stop: Stop) -> Paints {
  (board, letters, trim, wall): (Literal, Literal, Literal, Literal) = match stop {
    :jacmel => ("var(--sun)", "var(--night)", "var(--flame)", "#ffe9c9")
    :cyvadier => ("var(--leaf)", "var(--paper)", "var(--lime)", "#f0f8d8")
    :raymond => ("var(--flame)", "var(--paper)", "var(--sun)", "#fff6d6")
    :cayes_jacmel => ("var(--lime)", "var(--night)", "var(--wood)", "#f8ecd4")
    :kabic => ("var(--night)", "var(--sun)", "var(--leaf)", "#def5e6")
    :marigot => ("var(--paper)", "var(--flame)", "#ff9a2e", "#ffe2b8")
  }

  Paints { board, letters, trim, wall }
}

// The top edge of the name board, from left to right.
table roofline(stop: Stop) -> Str {
  :jacmel       => "q21 -18 42 0 q21 -18 42 0 q42 -24 84 0 q21 -18 42 0 q21 -18 42 0"
  :cyvadier     => "q126 -26 252 0"
  :raymond      => "q32 -20 63 0 q32 -20 63 0 q32 -20 63 0 q32 -20 63 0"
  :cayes_jacmel => "l126 -14 l126 14"
  :kabic        => "l21 -12 l21 12 l21 -12 l21 12 l21 -12 l21 12 l21 -12 l21 12 l21 -12 l21 12 l21 -12 l21 12"
  :marigot      => "h42 v-6 h42 v-6 h84 v6 h42 v6 h42"
}

pub view Stall(stop: Stop, height: F64) {
  live paint = paints(stop)

  <g class="woodwork" data-stall={stop.name}>
    <rect x="-116" y={40.0 - height} width="232" height={height - 40.0} fill={@paint.wall}/>
    for x in [-121, 109] {
      <rect x={x} y={40.0 - height} width="12" height={height - 40.0} fill={@paint.trim}/>
    }
    if height > 400.0 {
      <g transform="translate(0 -250) scale(1.7)" stroke-width="1.8"><Ware stop={stop}/></g>
    }
    for x in [-70, 0, 70] {
      <g transform="translate({x} -116)" stroke-width="2.5"><Ware stop={stop}/></g>
    }
    <rect x="-121" y="-108" width="242" height="108" fill={@paint.trim}/>
    <path d="M-97 -108 {"v108 m24 -108 ".repeat(9)}" stroke={@paint.wall} stroke-width="2"/>
    <rect x="-127" y="-118" width="254" height="12" rx="4" fill={@paint.board}/>
    <g transform="translate(0 {-height})">
      for stripe in 0..9 {
        <path
          d="M{stripe * 28 - 126} 44 v24 a14 12 0 0 0 28 0 v-24 Z"
          fill={if stripe % 2 == 0 { @paint.trim } else { "var(--paper)" }}
        />
      }
      <path d="M-126 46 V6 {roofline(stop)} V46 Z" fill={@paint.board}/>
      <text class="stall-name" y="36" font-size="30" fill={@paint.letters}>{stop.title}</text>
    </g>
  </g>
}

// The tag on a piece of freight, written large on the counter behind it.
pub view Label(piece: Freight) {
  <g class="woodwork label">
    <path d="M-34 -81 l10 -19 H118 v38 H-24 Z" fill="white" stroke-width="2"/>
    <text
      x="46"
      y="-73"
      textLength={if piece.to.title.size > 5 { 132 }}
      lengthAdjust="spacingAndGlyphs"
    >
      "for {piece.to.title}"
    </text>
  </g>
}

// Carnival masks, coconuts, parasols, baskets, surfboards and oranges.
view Ware(stop: Stop) {
  match stop {
    :jacmel => {
      <path d="M-16 -44 L-28 -66 L-6 -52 M16 -44 L28 -66 L6 -52" fill="var(--lime)"/>
      <path d="M0 0 Q-28 -14 -24 -42 Q0 -64 24 -42 Q28 -14 0 0 Z" fill="var(--flame)"/>
      <path
        d="M-17 -36 l12 5 l-10 4 Z M17 -36 l-12 5 l10 4 Z M-9 -17 h18 l-9 9 Z"
        fill="var(--sun)"
      />
    }
    :cyvadier => {
      <path d="M4 -44 L10 -66 h12" fill="none" stroke="var(--flame)" stroke-width="5"/>
      <path d="M-13 -46 H13 Q36 -10 0 0 Q-36 -10 -13 -46 Z" fill="var(--lime)"/>
      <ellipse cy="-46" rx="13" ry="5" fill="var(--paper)"/>
    }
    :raymond => {
      <path d="M0 0 V-66" fill="none"/>
      <path d="M-31 -32 Q-28 -60 0 -60 T31 -32 Z" fill="var(--flame)"/>
      <path d="M-11 -32 Q-10 -54 0 -60 Q10 -54 11 -32 Z" fill="var(--paper)"/>
    }
    :cayes_jacmel => {
      <path d="M-21 -32 Q0 -84 21 -32" fill="none" stroke="var(--wood)" stroke-width="6"/>
      <path d="M-28 -32 H28 L20 0 H-20 Z" fill="var(--sun)"/>
      <path d="M-22 -22 {"l5.5 11 l5.5 -11 ".repeat(4)}" fill="none" stroke="var(--flame)"/>
    }
    :kabic => {
      <path d="M-9 0 Q-26 -46 0 -76 Q26 -46 9 0 Z" fill="var(--sun)"/>
      <path d="M-15 -28 L15 -42 v12 L-14 -16 Z" fill="var(--flame)"/>
    }
    :marigot => {
      <path d="M0 -50 q6 -16 22 -12 q-6 14 -22 12" fill="var(--lime)"/>
      for at, (x, y) in [(-14, -14), (14, -14), (0, -37)] key at {
        <circle cx={x} cy={y} r="14" fill="#ff9a2e"/>
      }
    }
  }
}

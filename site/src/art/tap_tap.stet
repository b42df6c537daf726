// The tap-tap, which faces left, with its side open so that the bench shows.
import ./motifs { Diamonds, Hibiscus, Scallops, Sunburst }

// This is drawn behind the riders. It's bare paper, so that the two inks print true.
pub view Cabin() {
  <rect x="275" y="130" width="760" height="290" fill="white"/>
}

pub view Bodywork() {
  <g class="bodywork">
    <Cab/>
    <Crown/>
    <Post x={268}/>
    <Post x={1026}/>
    <Roof/>
    <SidePanel/>
  </g>
}

view Cab() {
  <path d="M52 408 V300" fill="none"/>
  <path d="M52 302 l38 11 l-38 13 Z" fill="var(--flame)"/>
  <path
    d="M270 250 H160 Q142 250 137 268 L108 385 L50 398 Q24 404 24 432 V555 H270 Z"
    fill="var(--flame)"
  />
  <path d="M250 272 H164 Q156 272 154 281 L130 382 H250 Z" fill="var(--paper)"/>
  <Driver/>
  <path d="M24 440 Q80 408 130 404 H270 V424 H132 Q80 428 24 462 Z" fill="var(--sun)"/>
  <path d="M24 462 Q80 428 132 424 H270 V436 H134 Q82 440 24 476 Z" fill="var(--leaf)"/>
  <text class="script" x="186" y="468" font-size="19" fill="var(--paper)">"Mèsi Bondye"</text>
  <Hibiscus x={238} y={502} size={0.48} petals="var(--sun)"/>
  <path d="M126 252 H270 V236 H150 Q132 236 126 252 Z" fill="var(--leaf)"/>
  <rect x="160" y="198" width="94" height="38" rx="9" fill="var(--sun)"/>
  <text x="207" y="224" font-size="19" textLength="74">"5 PLAS"</text>
  <ellipse cx="27" cy="488" rx="11" ry="17" fill="var(--sun)"/>
  <rect x="8" y="532" width="76" height="25" rx="10" fill="var(--paper)"/>
  <WheelArch x={142}/>
}

// He's a person, so he prints in pink.
view Driver() {
  <g stroke="var(--pink-deep)" stroke-width="2">
    <path d="M178 380 Q178 346 206 346 Q236 346 236 380 Z" fill="var(--pink-tint)"/>
    <ellipse cx="203" cy="322" rx="20" ry="24" fill="var(--pink)"/>
    <path d="M170 311 H224 Q226 290 203 291 Q184 292 183 305 Z" fill="var(--pink-deep)"/>
    <path d="M191 319 v2 M204 319 v2 M190 332 q7 6 14 0" fill="none" stroke-width="3"/>
    <path d="M198 366 Q178 376 160 358" fill="none" stroke="var(--pink)" stroke-width="11"/>
  </g>
  <path d="M148 340 L164 378" stroke-width="6"/>
}

view Crown() {
  <Sunburst x={352} y={106} radius={66}/>
  <Sunburst x={958} y={106} radius={66}/>
  <path
    d="M396 106 Q384 48 446 46 Q540 44 580 24 Q655 -6 730 24 Q770 44 864 46 Q926 48 914 106 Z"
    fill="var(--flame)"
  />
  <path
    class="lights"
    d="M408 98 Q402 58 448 57 Q542 55 585 34 Q655 6 725 34 Q768 55 862 57 Q908 58 902 98"
  />
  <text x="658" y="98" font-size="37" textLength="430">"TOUJOU GEN PLAS"</text>
  <text x="655" y="95" font-size="37" textLength="430" fill="var(--paper)">"TOUJOU GEN PLAS"</text>
  <Hibiscus x={655} y={45} size={0.52} petals="var(--sun)"/>
}

view Roof() {
  <Scallops x={275} y={134} count={38}/>
  <rect x="250" y="104" width="812" height="32" rx="12" fill="var(--leaf)"/>
  <Diamonds x={266} y={120} count={30}/>
}

view Post(x: Int) {
  <rect x={x} y="134" width="16" height="280" fill="var(--sun)"/>
  for stripe in 0..9 {
    <path d="M{x + 1} {156 + stripe * 28} l14 -10 v13 l-14 10 Z" fill="var(--flame)" stroke="none"/>
  }
}

view SidePanel() {
  <path d="M1042 250 h12 q8 0 8 8 v110 q0 8 -8 8 h-12" fill="none" stroke-width="5"/>
  <rect x="1030" y="540" width="54" height="17" rx="6" fill="var(--paper)"/>
  <rect x="1038" y="474" width="13" height="34" rx="5" fill="var(--flame)"/>
  <rect x="268" y="408" width="774" height="150" fill="var(--sun)"/>
  <Scallops x={275} y={458} count={38}/>
  <rect x="262" y="406" width="786" height="53" rx="8" fill="var(--leaf)"/>
  <rect x="268" y="532" width="774" height="28" fill="var(--night)"/>
  <Diamonds x={278} y={546} count={29}/>
  <text class="script" x="548" y="511" font-size="27" textLength="336">
    "Men anpil, chay pa lou"
  </text>
  <Hibiscus x={322} y={501} size={0.78} petals="var(--flame)"/>
  <Hibiscus x={770} y={501} size={0.78} petals="var(--flame)"/>
  <Hibiscus x={996} y={501} size={0.7} petals="var(--flame)"/>
  <WheelArch x={884}/>
}

view WheelArch(x: Int) {
  <g transform="translate({x} 560)">
    <path d="M-80 0 A80 80 0 0 1 80 0 Z" fill="var(--leaf)"/>
    <path class="lights" d="M-72 -8 A72.5 72.5 0 0 1 72 -8"/>
    <path d="M-64 0 A64 64 0 0 1 64 0 Z" fill="var(--night)"/>
  </g>
}

pub view Wheels(degrees: F64) {
  for x in [142, 884] {
    <g transform="translate({x} 578) rotate({degrees})">
      <circle r="52" fill="var(--night)" stroke="var(--paper)" stroke-width="2"/>
      <circle r="35" fill="var(--paper)"/>
      <circle r="30" fill="var(--flame)"/>
      <circle r="20" fill="none" stroke="var(--sun)" stroke-width="20" stroke-dasharray="10.47"/>
      <circle r="10" fill="var(--leaf)" stroke="var(--night)" stroke-width="3"/>
    </g>
  }
}

.woodwork { stroke: var(--night); stroke-width: 3; stroke-linejoin: round; stroke-linecap: round }

text { stroke: none; font-family: var(--font-heading); font-weight: 700; text-anchor: middle }
.label text { fill: var(--blue-deep); font: 700 25px var(--font-story) }

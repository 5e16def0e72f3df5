.clay { fill: var(--glaze); stroke: color-mix(in srgb, var(--glaze), black 35%); stroke-width: 2 }
.lip { fill: color-mix(in srgb, var(--glaze), white 28%) }
.mouth { fill: #2b1a1c }
.full .mouth { fill: #7fdcff }
.foot { fill: #e2b98d }
.shade { fill: #1b0a2a26 }

.handle, .band, .gleam { fill: none; stroke-linecap: round; stroke-linejoin: round }
.handle { stroke: color-mix(in srgb, var(--glaze), black 22%); stroke-width: 8 }
.band { stroke: #fff3d9cc; stroke-width: 2.5 }
.gleam { stroke: #ffffff59; stroke-width: 5 }

text { font: 700 46px var(--font-heading); text-anchor: middle; font-variant-numeric: lining-nums }
.unknown { fill: #ffffffa6; font-style: italic }
.chalk { fill: white; stroke: #00000040; stroke-width: 4; paint-order: stroke }

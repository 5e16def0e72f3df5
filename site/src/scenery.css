.zenith { stop-color: light-dark(#74bfd6, #0d1038) }
.horizon { stop-color: light-dark(#ffeabf, #4a4f8c) }
.sun { fill: #fff8dc }
.star { fill: #fdf3cf }
.sun.halo { opacity: 0.25 }
.star.halo { opacity: 0.07 }

.far-dune { fill: light-dark(#eeb980, #293057) }
.near-dune { fill: light-dark(#e7a865, #343c66) }
.dune-shade { fill: light-dark(#d99455, #272e54) }
.sand { fill: light-dark(#f4cf90, #3f4a73) }
.shadow { fill: #2a140026 }

.birds, .ripples, .trunk, .bark, .dates, .grass, .mortar, .timber, .rope, .fringe, .rug-border {
  fill: none;
  stroke-width: 2.5;
  stroke-linecap: round;
}
.birds { stroke: #4b7d90; stroke-width: 2 }
.ripples { stroke: light-dark(#e6b873, #343e64) }

.soil { fill: light-dark(#c99655, #2b3253) }
.trunk { stroke: light-dark(#976035, #74554c); stroke-width: 16 }
.bark { stroke: #2a140033; stroke-width: 16; stroke-dasharray: 3 12; stroke-linecap: butt }
.frond { fill: light-dark(#4d9a52, #2f7168) }
.frond.shaded { fill: light-dark(#357d47, #225a57) }
.dates { stroke: light-dark(#c7622a, #97553d); stroke-width: 12 }
.grass { stroke: light-dark(#4d9a52, #3b8577) }

.stone { fill: light-dark(#c3a88a, #7c7598) }
.mortar { stroke: light-dark(#9c8165, #595278); stroke-width: 2 }
.coping { fill: light-dark(#e3d0b5, #a09ab8) }
.shaft { fill: #2f2530 }
.water { fill: var(--water) }
.timber { stroke: light-dark(#7c4b2a, #6b4c44); stroke-width: 9 }
.rope { stroke: light-dark(#f6e3b6, #c5b595) }
.bucket { fill: light-dark(#8d5530, #70483a) }

.rug { fill: light-dark(#8c2f2c, #47203d) }
.fringe { stroke: light-dark(#fff1d2, #a79bb4); stroke-width: 14; stroke-dasharray: 2 4; stroke-linecap: butt }
.rug-border { stroke: light-dark(#e9b25c, #96714f); stroke-dasharray: 9 7 }
.rug-diamond { fill: light-dark(#ad4d38, #633050) }

@media (prefers-reduced-motion: no-preference) {
  .tipping { transform-origin: 0 -108px; animation: tip 1.2s ease-in-out }
}

@keyframes tip { 26%, 72% { rotate: 55deg } }

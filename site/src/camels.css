.camel-0 { --coat: light-dark(#b9793f, #b58a62); --cloth: #1f7f7c }
.camel-1 { --coat: light-dark(#8f5a33, #99715a); --cloth: #c2402f }
.camel-2 { --coat: light-dark(#fbe9cb, #d6c8bb); --cloth: #4b4a9c }
.camel { --dark-coat: color-mix(in srgb, var(--coat), #3a1c08 24%) }

.shadow { fill: #2a140026 }
.coat { fill: var(--coat) }
.ear { fill: var(--dark-coat) }
.muzzle { fill: color-mix(in srgb, var(--coat), #dba877 45%) }
.jaw { fill: var(--dark-coat) }
.eye { fill: #2b1a12 }
.blanket { fill: var(--cloth) }

.leg, .tail, .braid, .tassels, .halter, .feature {
  fill: none;
  stroke-width: 2.5;
  stroke-linecap: round;
  stroke-linejoin: round;
}
.leg { stroke: var(--coat); stroke-width: 11 }
.leg.far { stroke: var(--dark-coat) }
.tail { stroke: var(--dark-coat); stroke-width: 5 }
.braid { stroke: #ffd98a }
.tassels { stroke: #f5b93f; stroke-width: 7; stroke-dasharray: 0 11.5 }
.halter { stroke: var(--cloth) }
.feature { stroke: #2b1a12; stroke-width: 2 }

.bubble { fill: #fffaee }
.drop { fill: var(--water) }
.heart { fill: #dc5546 }
.ration {
  fill: #35241a;
  font: 700 36px var(--font-heading);
  font-variant-numeric: lining-nums;
  text-anchor: middle;
}

/* The picture shrinks with the window, and on a phone 360 pixels wide this is still 12 pixels. */
.name { fill: #35241a; font: 700 33px var(--font-heading); text-anchor: middle }
.plate { fill: #fffaee; stroke: var(--cloth); stroke-width: 3 }

/* A camel that has had its drink folds its legs and sits down. */
.folded { opacity: 0 }
.watered .folded { opacity: 1 }
.watered .legs { scale: 1 0.25; opacity: 0 }
.watered .torso, .watered .wish { translate: 0 64px }

@media (prefers-reduced-motion: no-preference) {
  .watered :is(.legs, .folded, .torso, .wish) {
    transition: scale 0.7s 1.1s, translate 0.7s 1.1s, opacity 0.2s 1.55s;
  }
  .head { transform-origin: -36px -100px; animation: nod 3.4s ease-in-out infinite alternate }
  .camel-1 .head { animation-delay: -1.3s }
  .camel-2 .head { animation-delay: -2.6s }
  .jaw { animation: chew 0.7s ease-in-out infinite alternate }
}

@keyframes nod { to { rotate: -4deg } }
@keyframes chew { to { translate: 2px 2px } }

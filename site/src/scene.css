.scene {
  position: relative;
  overflow: hidden;
  border-radius: 14px;
  user-select: none;
  container-type: inline-size;
}

svg { display: block; width: 100%; -webkit-tap-highlight-color: transparent }
.on-camel { cursor: pointer }

.jar.held { translate: 0 -20px; filter: drop-shadow(0 0 7px #fff) }
.jar.away { translate: none; filter: none; opacity: 0.25 }

.stream, .spray, .cry { opacity: 0 }
.stream { fill: none; stroke: var(--water); stroke-width: 11; stroke-linecap: round; stroke-dasharray: 1 2 }
.stream.glint { stroke: #d4f3ff; stroke-width: 3 }
.spray { fill: #9fe2ff }

.cry {
  fill: #fffaee;
  stroke: #35241a;
  stroke-width: 7;
  stroke-linejoin: round;
  paint-order: stroke;
  font: italic 700 34px var(--font-heading);
  text-anchor: middle;
  animation: cry 1.7s 0.55s;
}

@media (prefers-reduced-motion: no-preference) {
  .jar { transition: translate 0.15s }
  .traveling { animation: travel 1.2s ease-in-out }
  .stream { animation: flow 0.62s 0.3s linear }
  .spray { animation: spray 0.25s 0.44s 2 ease-out }
}

@keyframes travel {
  0% { translate: var(--start) }
  26%, 72% { translate: var(--stop); rotate: var(--tilt); scale: var(--scale) }
}

@keyframes flow {
  0% { opacity: 1; stroke-dashoffset: 1 }
  22%, 78% { stroke-dashoffset: 0 }
  100% { opacity: 1; stroke-dashoffset: -1 }
}

@keyframes spray {
  from { opacity: 1 }
  to { opacity: 0.3; translate: var(--flight) }
}

@keyframes cry { 10%, 75% { opacity: 1 } }

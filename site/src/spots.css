.spot {
  position: absolute;
  display: grid;
  place-items: end center;
  min-height: 0;
  padding: 0;
  border-radius: 2cqw;
  background: none;
  cursor: pointer;
  -webkit-tap-highlight-color: transparent;
}

.movable { cursor: grab; touch-action: none }
.movable:active { cursor: grabbing }
.spot:disabled { pointer-events: none }
.target:has(.verb) { background: #ffffff38 }
.spot:focus-visible { outline: 3px solid light-dark(#35241a, white) }

.verb {
  padding: 0.15em 0.8em;
  border-radius: 1em;
  background: #35241a;
  box-shadow: 0 0 0 2px #fffaee;
  color: #fffaee;
  /* It grows with the font, until it would run into the next camel's. */
  font-size: clamp(1.9cqw, 0.7rem, 4cqw);
  font-weight: 600;
  white-space: nowrap;
}

/* Where nothing can hover, a finger that slips during a tap lights nothing. */
@media (hover: none) {
  .target:not(.in-drag) { background: none }
}

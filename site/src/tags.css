.tags { display: grid; grid-auto-columns: minmax(0, 1fr); grid-auto-flow: column; gap: 0.4rem }

.tag {
  display: flex;
  flex-direction: column;
  justify-self: center;
  width: min(100%, 14rem);
  padding: 0.3rem 0.4rem 0.45rem;
  border: 1px solid var(--rule);
  border-top: 4px solid var(--glaze);
  border-radius: var(--radius);
  background: var(--paper);
  text-align: center;
}

p { margin: 0 }
b { color: var(--ink) }
.level { font-size: clamp(0.7rem, 2.6vw, 0.85rem) }

.holding {
  flex: 1;
  font: 700 clamp(0.95rem, 3.4vw, 1.3rem) / 1.25 var(--font-heading);
  font-variant-numeric: lining-nums;
}

.gauge { display: flex; justify-content: center; gap: 1px; height: 7px; margin: 0.15rem 0 0.35rem }
.gauge span { flex: 0 1 8px; border-radius: 2px; background: var(--rule) }
.gauge .wet { background: light-dark(#1b8fc7, var(--water)) }

.chores { display: flex; flex-wrap: wrap; gap: 0.3rem }
.chores button { flex: 1 1 3.4rem }

/* The words get a fixed number of lines, so that the buttons stay under the thumb. */
@media (width < 40rem) {
  b { display: block }
  .level { line-height: 1.25 }
  .holding { align-content: center; min-height: 2lh }
}

/* With a large font, four tags don't fit across a phone. The usual font meets neither of these on a
   screen from 320 pixels wide. */
@media (width < 20rem), (360px <= width < 22.5rem) {
  .tags:has(> :nth-child(4)) { grid-template-columns: repeat(2, minmax(0, 1fr)); grid-auto-flow: row }
  .chores button { padding-inline: 0.2rem }
}

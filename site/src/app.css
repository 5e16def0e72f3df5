.panel { margin: 0; padding: 0 }
.camp { display: grid; grid-template-columns: minmax(0, 1fr); gap: 0.8rem 1.2rem }
.desk { display: grid; grid-template: auto minmax(0, 1fr) / minmax(0, 1fr); gap: 0.5rem }
.yard { display: grid; grid-template-columns: minmax(0, 1fr); gap: 0.5rem; align-content: start }

/* There's always room for the longest message, so that the jars don't jump under the pointer. */
.message {
  display: grid;
  align-items: center;
  min-height: 2lh;
  margin: 0;
  font: 1.15rem / 1.25 var(--font-heading);
  font-variant-numeric: lining-nums;
}

@media (width >= 60rem) {
  .camp { grid-template-columns: minmax(0, 1fr) 26rem }

  /* The yard sets the height, and the ledger scrolls within it. */
  .desk { contain: size }
}

@media (width < 40rem) {
  .message { min-height: 3lh; font-size: 1rem }
}

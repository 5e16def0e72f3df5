/* The message stays in sight as the page scrolls. There's always room for the longest, so that the
   jars don't jump under the pointer. */
.message {
  position: sticky;
  top: 0;
  z-index: 1;
  display: grid;
  align-items: center;
  min-height: 2lh;
  margin: 0;
  background: var(--background);
  font: 1.15rem / 1.25 var(--font-heading);
  font-variant-numeric: lining-nums;
}

@media (width < 40rem) {
  .message { min-height: 3lh; font-size: 1rem }
}

.yard { display: grid; grid-template-columns: minmax(0, 1fr); gap: 0.5rem; align-content: start }

/* There's always room for the longest message, so that the jars don't jump under the pointer. */
.message {
  display: grid;
  align-items: center;
  min-height: 2lh;
  margin: 0;
  font: 1.15rem / 1.25 var(--font-heading);
  font-variant-numeric: lining-nums;
}

.slate {
  position: relative;
  display: grid;
  grid-template-columns: minmax(0, 1fr);
  gap: 0.3rem;
  padding: 0.35rem 0.7rem 0.45rem;
  border: 3px solid #8a6238;
  border-radius: var(--radius);
  background: #27323a;
  color: #f1efe6;
  font-variant-numeric: lining-nums;
}

header { display: flex; align-items: center; justify-content: space-between }
h2, p, ol, li { margin: 0 }
h2 { font-size: 1.25rem }
ol { padding: 0; list-style: none }
li { display: flex; align-items: baseline; gap: 0.5rem; line-height: 1.5rem }

.pour, .bare { color: #b9c4c9 }
.pour { flex: 0 0 1.4rem; font-size: 0.85rem; text-align: right }
.bare, .clue { font-family: var(--font-heading); font-style: italic }
.clue { font-size: clamp(1rem, 4vw, 1.15rem); font-weight: 700 }

/* With the desk below the yard, the slate goes next to the jars, to be in sight while pouring. */
@media (width < 60rem) {
  .slate { order: -1 }
}

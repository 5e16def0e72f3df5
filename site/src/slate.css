.slate {
  --stone: #27323a;
  position: relative;
  display: grid;
  grid-template-columns: minmax(0, 1fr);
  gap: 0.3rem;
  padding: 0.35rem 0.7rem 0.45rem;
  border: 3px solid #8a6238;
  border-radius: var(--radius);
  background: var(--stone);
  color: #f1efe6;
  font-variant-numeric: lining-nums;
}

header { display: flex; flex-wrap: wrap; align-items: center; gap: 0.5rem }
h2, p, ol, li { margin: 0 }
h2 { flex: 1; font-size: 1.25rem }
ol { padding: 0; list-style: none }
li { display: flex; align-items: baseline; gap: 0.5rem; line-height: 1.5rem }
li + li { border-top: 1px solid #ffffff1f }

.suppositions, label { display: flex; align-items: center }
.suppositions { flex-wrap: wrap; gap: 0.2rem 0.5rem }
label { gap: 0.25rem; margin: 0; color: var(--ink); font: italic 700 1.15rem var(--font-heading) }

/* A chalked size is bold, on a solid ground. A supposed one is thin, in a dashed outline. */
select {
  width: 3.5rem;
  height: 2rem;
  min-height: 0;
  padding: 0 0 0 0.4rem;
  border: 1px dashed var(--ink);
  background-color: var(--stone);
  color: inherit;
  font: italic 400 1rem var(--font-heading);
}

.beside { margin-left: auto; font-size: 1rem; text-align: right }
.beside.is-true { color: #9fe0a5 }
.beside.is-false { color: #ffa899 }

.lead { font-size: 0.85rem }
.pour, .bare, .lead { color: #b9c4c9 }
.pour { flex: 0 0 1.4rem; font-size: 0.85rem; text-align: right }
.bare, .clue, .beside { font-family: var(--font-heading); font-style: italic }
.clue { font-size: clamp(1rem, 4vw, 1.15rem); font-weight: 700 }

/* With the desk below the yard, the slate goes next to the jars, to be in sight while pouring. */
@media (width < 60rem) {
  .slate { order: -1 }
}

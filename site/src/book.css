.book {
  display: flex;
  flex-direction: column;
  gap: 0.5rem;
  min-height: 0;
  padding: 0.8rem 1rem 0.5rem;
  border: 1px solid var(--rule);
  border-left: 9px solid light-dark(#8c2f2c, #633050);
  border-radius: 5px 14px 14px 5px;
  background: var(--paper);
  font-variant-numeric: lining-nums;
}

header { display: flex; align-items: baseline; justify-content: space-between; gap: 1rem }
h2, p { margin: 0 }
h2 { font-size: 1.4rem }
.standing, .lesson, .count, .blank { color: var(--muted-foreground) }
.blank { padding: 1.5rem 1rem; font: italic 1.05rem / 1.4 var(--font-heading); text-align: center }
.blank, ol { border-top: 3px double var(--rule) }

ol { flex: 1; min-height: 0; margin: 0; padding: 0; overflow-y: auto; list-style: none }

li {
  display: grid;
  grid-template: "count event statement" "count lesson statement" / 1.3rem 1fr fit-content(45%);
  align-items: center;
  column-gap: 0.4rem;
  margin: 0;
  padding: 0.35rem 0.2rem;
  border-bottom: 1px solid var(--rule);
  font-size: 0.85rem;
  line-height: 1.35;
  animation: wet-ink 2s;
}

b { color: var(--ink) }
.count { grid-area: count }
.event { grid-area: event }
.lesson { grid-area: lesson; font-size: 0.78rem }
.statement { grid-area: statement; font: italic 700 1.2rem var(--font-heading); text-align: right }
.old .statement { color: var(--muted-foreground); font-weight: 400 }

@keyframes wet-ink { from { background: #f5c85c66 } }

@media (width < 60rem) {
  ol { flex: none; max-height: 20rem }
}

/* The ledger scrolls within the height that's left beside the yard, but a long slate can't crush it. */
@media (width >= 60rem) {
  .book { flex: 1; contain: size; min-height: 24rem }
}

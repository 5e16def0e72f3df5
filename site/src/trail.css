.trail :global([role="tablist"]) { display: flex; gap: 0; margin: 0; overflow-x: auto; border-color: var(--rule) }
.trail :global([role="tab"]) { flex: 1 0 auto; justify-content: center; height: auto; padding: 0.1rem 0.6rem 0.35rem }

.stop { position: relative; display: grid; justify-items: center; line-height: 1.25 }
.place { font: 700 0.98rem var(--font-heading) }
.marks { display: flex; align-items: center; gap: 0.35rem; font-size: 0.85rem }
.stars { color: var(--muted-foreground); letter-spacing: 0.06em; white-space: nowrap }
.earned { color: var(--gold) }

/* On a phone the whole route still fits, since only the present well shows its name. */
@media (width < 54rem) {
  .trail :global([role="tab"]) { min-width: 0; padding-inline: 0.1rem }
  .trail :global([aria-selected="false"]) .place { position: absolute; width: 1px; overflow: hidden; opacity: 0 }
  .trail :global([aria-selected="false"]) .marks { flex-direction: column; gap: 0.15rem }
  .trail :global([aria-selected="false"]) .stars { font-size: 0.6rem; letter-spacing: 0 }
}

/* With a large font it takes a second row. Only on a narrower screen is it scrolled instead. */
@media (width >= 360px) {
  .trail :global([role="tablist"]) { flex-wrap: wrap }
}

/* The present well has the system's highlight behind it, on which the page's own colors are lost. */
@media (forced-colors: active) {
  .stars, .earned { color: inherit }
}

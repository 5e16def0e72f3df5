p, h2 { margin: 0 }

.score { display: flex; flex-wrap: wrap; align-items: center; gap: 0.35rem; min-height: 2.875rem }
.tally b { font: 700 1.6rem var(--font-heading); font-variant-numeric: lining-nums }
.par { flex: 1; padding: 0.4rem 0 0 0.3rem; color: var(--muted-foreground); white-space: nowrap }

.farewell {
  display: flex;
  flex-wrap: wrap;
  align-items: center;
  justify-content: center;
  gap: 0.4rem 1.2rem;
  min-height: 6.4rem;
  padding: 0.7rem 1.2rem;
  border: 2px solid var(--gold);
  border-radius: 14px;
  background: var(--paper);
  animation: appear 0.8s;
}

.farewell button { max-width: 100%; white-space: normal }
.award { font-size: 2.4rem; line-height: 1 }
.verdict { flex: 1 1 14rem }
h2 { font-size: 1.4rem }
.total { max-width: 11rem; font: italic 1.05rem / 1.3 var(--font-heading) }

@keyframes appear { from { opacity: 0 } }

@media (width < 40rem) {
  .farewell { flex-direction: column; text-align: center }
  .verdict { flex: none }
}

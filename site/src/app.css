.masthead { display: flex; align-items: center; gap: 0.2rem }
hgroup { display: flex; flex: 1; flex-flow: row wrap; align-items: baseline; gap: 0 1rem }
hgroup p { margin: 0; color: var(--muted-foreground); font: italic clamp(0.85rem, 2.5vw, 1.05rem) var(--font-heading) }
h1 { margin: 0; font-size: clamp(1.25rem, 4vw, 1.7rem) }

.panel { margin: 0; padding: 0 }
.camp, .yard, .desk { display: flex; flex-direction: column; gap: 0.5rem }

.unsaved {
  position: fixed;
  inset: auto 0 1rem;
  z-index: 2;
  display: flex;
  align-items: center;
  gap: 0.8rem;
  width: fit-content;
  max-width: calc(100% - 1rem);
  margin: 0 auto;
  padding: 0.6rem 1rem;
  border: 1px solid transparent;
  border-radius: var(--radius);
  background: var(--foreground);
}

.unsaved p { margin: 0; color: var(--background); font-size: 0.875rem }

/* With the desk below the yard, the message has to follow it there. */
@media (width < 60rem) {
  .yard { display: contents }
}

@media (width >= 60rem) {
  .camp { display: grid; grid-template-columns: minmax(0, 1fr) 26rem; gap: 1.2rem }
  .desk { min-height: 37rem }
}

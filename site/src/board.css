.sizes { display: flex; align-items: center; gap: 2px }

/* A size has room for two digits, and a pixel more for each that the font has over 16. Those that
   don't fit start a new row. The 16.5 is those 16, and half a pixel that keeps twelve sizes in one
   row at the usual font, in a window that's 320 wide with a scroll bar. */
.choices {
  display: grid;
  flex: 1;
  grid-template-columns: repeat(auto-fit, minmax(calc(2ch + max(1rem, 16px) - 16.5px), 1fr));
  gap: 2px;
  font: 700 1.05rem var(--font-heading);
  font-variant-numeric: lining-nums;
}

.letter {
  flex: 0 0 1.2rem;
  color: var(--ink);
  font: italic 700 1.3rem var(--font-heading);
}

.size {
  min-width: 0;
  height: 2.1rem;
  padding: 0;
  border-radius: 6px;
  background: color-mix(in srgb, var(--glaze) 22%, transparent);
  font: inherit;
  text-align: center;
  cursor: pointer;
  touch-action: manipulation;
  transition: background-color 0.6s, color 0.6s;
}

.size[aria-pressed="true"] { box-shadow: inset 0 0 0 2px var(--foreground) }
.penciled { background: none; color: var(--muted-foreground); font-weight: 400; text-decoration: line-through }
.chalked { background: var(--ink); color: var(--paper) }

.struck {
  --pen: light-dark(#b63d2b, #e58a7c);
  background: linear-gradient(to top left, #0000 46%, var(--pen) 48% 52%, #0000 54%) center / 1.2rem 1.3rem no-repeat;
  color: var(--muted-foreground);
  font-weight: 400;
}

.note { display: flex; flex-wrap: wrap; align-items: center; gap: 0.5rem; min-height: 2.3rem }
.note p { flex: 1 1 4rem; margin: 0; color: var(--muted-foreground); font-size: 0.85rem; line-height: 1.3 }

/* Forced colors would drop the grounds, the stroke and the ring, so they're drawn in the system's. */
@media (forced-colors: active) {
  .size {
    --pen: ButtonText;
    forced-color-adjust: none;
    border-color: ButtonText;
    outline-color: ButtonText;
    background-color: ButtonFace;
    color: ButtonText;
  }

  .size[aria-pressed="true"] { border-color: Highlight; box-shadow: 0 0 0 2px Highlight }
  .penciled { border-style: dashed; text-decoration-thickness: 2px }
  .chalked { background-color: ButtonText; color: ButtonFace }
}

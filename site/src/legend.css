.facets { display: grid; grid-template-columns: repeat(4, 1fr); gap: 1.5rem 1rem; }
h3 { margin: 0 0 0.6rem; color: var(--dim); font: 600 0.72rem var(--font-sans); letter-spacing: 0.12em; text-transform: uppercase; }
ul { display: grid; grid-auto-rows: 1fr; gap: 0.5rem; margin: 0; padding: 0; list-style: none; }

li { margin: 0; padding: 0.75rem 0.9rem; border: 1px solid #ffffff12; border-radius: 14px; }
.favorite { border-color: color-mix(in srgb, var(--bead) 55%, transparent); background: var(--panel); }

li p { margin: 0; }
.wish { display: flex; align-items: center; gap: 0.5rem; font: 1.15rem var(--serif); }
li .won, li .lost { display: grid; grid-template-columns: 3.7rem 1fr; align-items: baseline; margin-top: 0.4rem; }
small { color: var(--dim); font-size: 0.75rem; }

@media (width < 64rem) { .facets { grid-template-columns: 1fr 1fr; } }
@media (width < 32rem) {
  .facets { grid-template-columns: 1fr; }
  ul { grid-auto-rows: auto; }
}

/* This is a phone with large text, as style.css explains. */
@media (width < 17.5rem) {
  li { padding-inline: 0.5rem; }
  li .won, li .lost { grid-template-columns: 1fr; }
}

/* A high-contrast theme removes backgrounds and gives all borders one color. */
@media (forced-colors: active) {
  .bead { forced-color-adjust: none; width: 1em; height: 1em; border: 2px solid CanvasText; background: var(--bead); box-shadow: none; }
  .favorite { border-width: 4px; }
  .favorite .wish { font-weight: 700; }
}

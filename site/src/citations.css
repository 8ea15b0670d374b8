.note { margin: 0 0 0.45rem; color: var(--dim); font-size: 0.9rem; line-height: 1.4; }
.sources, .despite, .turns { display: inline-flex; flex-wrap: wrap; align-items: center; gap: 0.3rem; }
.despite { margin-left: 0.2rem; color: var(--dim); font-size: 0.8rem; }

.citation {
  display: grid;
  place-items: center;
  width: 1.7rem;
  height: 1.7rem;
  min-height: 0;
  padding: 0;
  border-radius: 50%;
  background: radial-gradient(circle at 30% 25%, #fff9, transparent 50%), var(--bead);
  color: #150d33;
  font: 700 0.75rem var(--font-sans);
  transition: scale 0.15s;
}
.citation:hover { scale: 1.18; }
.hollow .citation { background: none; box-shadow: inset 0 0 0 1.5px var(--bead); color: var(--cream); }

.recalled {
  display: grid;
  grid-template-columns: 1fr 1fr;
  gap: 0.6rem 1.2rem;
  width: min(52rem, 100vw - 1rem);
  max-width: none;
  padding: clamp(0.6rem, 2vw, 1.5rem);
  background: var(--night);
  color: var(--cream);
}
.recalled header { grid-column: 1 / -1; display: flex; flex-wrap: nowrap; align-items: center; justify-content: space-between; gap: 1rem; margin: 0; }
.recalled h2 { margin: 0; font: clamp(1.1rem, 3vw, 1.5rem)/1.2 var(--serif); }
.taken, .passed { display: grid; grid-template-rows: auto 1fr; min-width: 0; margin: 0; }
.taken p, .passed p { margin: 0 0 0.4rem; text-align: center; color: var(--dim); }
.taken p { color: var(--bead); font-weight: 600; }
.taken :global(.glimpse) { border-color: var(--bead); }
.passed :global(.picture) { filter: saturate(0.35) brightness(0.8); }

.instead {
  --outline-color: var(--bead);
  grid-column: 2;
  justify-self: center;
  margin: 0;
  color: var(--bead);
  white-space: normal;
}

@media (width < 40rem) {
  .recalled { column-gap: 0.5rem; }
  .instead { padding-inline: 0.6rem; font-size: 0.85rem; }
}

/* On a laptop the pictures give up some sky, so that the button isn't hidden below the fold. */
@media (height < 46rem) {
  .recalled:has(.instead) { padding-block: 0.6rem; }
  .recalled:has(.instead) :global(.picture) { max-height: 12rem; object-fit: cover; object-position: bottom; }
}

/* This is a phone with large text, as style.css explains. */
@media (width < 17.5rem) {
  .recalled { grid-template-columns: 100%; width: calc(100% - 0.4rem); padding-inline: 0.3rem; }
  .recalled header { flex-wrap: wrap; gap: 0.4rem; }
  .instead { grid-column: 1; padding-block: 0; }
}

p { margin: 0 0 0.5rem; color: var(--dim); font-size: 0.9rem; line-height: 1.4; text-wrap: balance; }
strong { display: block; margin-bottom: 0.15rem; font: italic 1.1rem var(--serif); }

/* Each chain has a box of its own, on the side of the day that it speaks for. */
.ways { display: grid; grid-template-columns: 1fr 1fr; gap: 0.6rem; }
.way { padding: 0.45rem 0.4rem; border: 1px solid var(--edge); border-radius: var(--radius); background: var(--panel); }
.way p { margin-bottom: 0.35rem; color: var(--cream); font-size: 0.8rem; line-height: 1.25; }
.way :global(.turns) { justify-content: center; }

/* This is a phone with large text, as style.css explains. */
@media (width < 17.5rem) {
  .ways { grid-template-columns: 1fr; }
}

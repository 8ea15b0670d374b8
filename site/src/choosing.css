.choosing {
  flex: 1;
  display: grid;
  grid-template: "ask ask ask" auto "left middle right" auto / 1fr 0.95fr 1fr;
  align-content: center;
  gap: 1.6rem 2rem;
  width: 100%;
  max-width: 88rem;
  margin: 0 auto;
  padding: 0 1.75rem 2.5rem;
}

hgroup { grid-area: ask; text-align: center; }
h2 { margin: 0; font-size: clamp(1.35rem, 3.2vw, 2.5rem); line-height: 1.15; }
hgroup p { margin: 0.5rem 0 0; color: var(--dim); font-size: 1rem; }

.option {
  display: grid;
  align-items: stretch;
  min-width: 0;
  padding: 0;
  border-radius: 20px;
  white-space: normal;
  transition: translate 0.2s;
}
.option.left { grid-area: left; }
.option.right { grid-area: right; }
.option:focus-visible { outline: 2px solid var(--brass); outline-offset: 4px; }

@media (hover: hover) {
  .option:hover { translate: 0 -4px; }
}

.middle { grid-area: middle; display: grid; align-content: start; gap: 0.4rem; min-width: 0; text-align: center; }
.turn { margin: 0.6rem 0 0; font: 1.35rem var(--serif); color: var(--brass); }

@media (width < 60rem) {
  .choosing {
    grid-template: "ask ask" auto "left right" auto "middle middle" auto / 1fr 1fr;
    align-content: start;
    gap: 0.8rem 0.6rem;
    padding: 0.25rem 0.6rem 1.5rem;
  }
  hgroup p { margin-top: 0.2rem; font-size: 0.85rem; }
}

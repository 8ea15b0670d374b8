.choosing {
  flex: 1;
  display: grid;
  grid-template: "ask ask ask" auto "left middle right" auto / 1fr 0.95fr 1fr;
  align-content: center;
  gap: 1.3rem 2rem;
  width: 100%;
  max-width: clamp(60rem, 160dvh, 88rem);
  margin: 0 auto;
  padding: 0 1.75rem 4dvh;
}

hgroup { grid-area: ask; text-align: center; }
h2 { margin: 0; outline: none; font-size: clamp(1.5rem, 5dvh, 2.5rem); line-height: 1.15; }
hgroup p { margin: 0.5rem 0 0; color: var(--dim); font-size: 1rem; }

.option {
  display: grid;
  align-items: stretch;
  min-width: 0;
  padding: 0;
  border-radius: 20px;
  white-space: normal;
  transition: translate 0.2s;
}
.option.left { grid-area: left; }
.option.right { grid-area: right; }
.option:focus-visible { outline: 2px solid var(--brass); outline-offset: 4px; }

@media (hover: hover) {
  .option:hover { translate: 0 -4px; }
}

/* Its words take no room of their own, so that the days don't move when those change. */
.middle { grid-area: middle; display: grid; align-content: start; gap: 0.3rem; contain: size; text-align: center; }
.turn { margin: 0.6rem 0 0; font: 1.35rem var(--serif); color: var(--brass); }

@media (width < 60rem) {
  .choosing {
    grid-template:
      "scope ask   ask  " auto
      "scope turn  turn " auto
      "left  left  right" auto
      "aside aside aside" auto / 33% 1fr calc(50% - 0.3rem);
    align-content: start;
    gap: 0 0.6rem;
    max-width: 50rem;
    padding: 0.25rem 0.6rem 1.5rem;
  }
  .middle { display: contents; }
  .middle :global(.kaleidoscope) { grid-area: scope; align-self: center; }
  .middle :global(.aside) { grid-area: aside; }
  .middle :global(.back) { grid-column: 1 / -1; }
  hgroup { align-self: end; padding-left: 0.3rem; text-align: start; }
  h2 { font-size: clamp(1.2rem, 4.4vw, 2.2rem); }
  hgroup p { margin-top: 0.2rem; font-size: clamp(0.75rem, 2.2vw, 1rem); line-height: 1.3; }
  .turn { grid-area: turn; margin: 0.2rem 0.3rem; font-size: 1.05rem; text-align: start; }
  .option { margin: 0.7rem 0; }
}

/* This is a phone with large text, as style.css explains. */
@media (width < 17.5rem) {
  .choosing { grid-template: "scope" "ask" "turn" "left" "right" "aside" / 100%; padding-inline: 0.4rem; }
  .middle :global(.kaleidoscope) { justify-self: center; width: 40%; margin-bottom: 0.5rem; }
  /* This lifts the question over the kaleidoscope's shadow, which would dim it. */
  hgroup { position: relative; }
  .option.left { margin-bottom: 0; }
}

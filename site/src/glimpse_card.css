.glimpse {
  display: flex;
  flex-direction: column;
  padding-bottom: 0.8rem;
  overflow: hidden;
  border: 1px solid var(--edge);
  border-radius: 20px;
  background: var(--panel);
  color: var(--cream);
  text-align: start;
  box-shadow: 0 1.2rem 2.5rem #0006;
  transition: border-color 0.2s, box-shadow 0.2s;
}

@media (hover: hover) {
  :global(button:hover) > .glimpse {
    border-color: var(--bead);
    box-shadow: 0 1rem 3rem color-mix(in srgb, var(--bead) 25%, transparent);
  }
}

.glimpse :global(.picture) { display: block; width: 100%; height: auto; animation: open-iris 0.7s ease-out both; }

.headline { padding: 0.3rem 1.2rem 0.5rem; animation: appear 0.6s both; }
.headline strong { display: block; font: 1.65rem/1.15 var(--serif); color: var(--bead); }
.headline small { font: italic 1rem var(--serif); color: var(--dim); }

.line {
  display: grid;
  grid-template-columns: 4.6rem 1fr;
  align-items: baseline;
  align-content: start;
  min-height: 3.1rem;
  margin: 0 1.2rem;
  padding: 0.4rem 0 0.2rem;
  border-top: 1px solid #ffffff10;
  animation: appear 0.6s 0.1s both;
}
.facet { font-size: 0.66rem; font-weight: 600; letter-spacing: 0.09em; text-transform: uppercase; color: var(--dim); }
.words { font: 1.04rem/1.2 var(--serif); text-wrap: pretty; }
.gained .facet { color: var(--bead); }
.shared .facet, .shared .words { color: #8f86ab; }

@keyframes open-iris {
  from { clip-path: circle(0%); }
  to { clip-path: circle(75%); }
}

@keyframes appear { from { opacity: 0; } }

@media (width < 40rem) {
  .glimpse { padding-bottom: 0.3rem; }
  .headline { padding: 0.2rem 0.7rem 0.4rem; }
  .headline strong { font-size: 1.2rem; }
  .headline small { font-size: 0.85rem; }
  .line { grid-template-columns: 1fr; min-height: 3.7rem; margin: 0 0.7rem; padding-top: 0.3rem; }
  .facet { font-size: 0.6rem; }
  .words { font-size: 0.9rem; }
}

.reading { width: 100%; max-width: 72rem; margin: 0 auto; padding: 0 clamp(1rem, 3vw, 1.75rem) 5rem; }

.opening {
  display: grid;
  grid-template-columns: 1.1fr 1fr;
  align-items: center;
  gap: 1.5rem 4rem;
  padding-top: 1.5rem;
}
.opening > div { animation: rise 1.2s 0.4s both; }
.opening h2 { margin: 0; outline: none; font-size: clamp(2.2rem, 4.6vw, 3.7rem); line-height: 1.05; text-wrap: balance; }
.prophecy { margin: 1.4rem 0 0.5rem; color: var(--brass); font: italic 1.5rem/1.25 var(--serif); }
.revision { margin-top: 1.4rem; padding-top: 1.1rem; border-top: 1px solid var(--edge); }
.revision p { margin: 0 0 0.5rem; font: 1.1rem/1.35 var(--serif); }

.frame { max-width: 50rem; margin: 0 auto 2.5rem; overflow: hidden; border: 1px solid var(--edge); border-radius: 24px; }
.frame :global(.picture) { display: block; width: 100%; }

ol { max-width: 64rem; margin: 0 auto; padding: 0; list-style: none; }
.detail {
  display: grid;
  grid-template-columns: 5.5rem 1fr 17rem;
  align-items: baseline;
  gap: 0.5rem 2rem;
  margin: 0;
  padding: 1.3rem 0;
}
.detail + .detail { border-top: 1px solid #ffffff12; }
.clock { color: var(--brass); font: italic 1.05rem var(--serif); text-align: end; }
.fiction { margin: 0; font: 1.25rem/1.55 var(--serif); }

@keyframes rise { from { opacity: 0; translate: 0 1rem; } }

@media (width < 52rem) {
  .opening { grid-template-columns: 1fr; max-width: 30rem; margin: 0 auto; padding-top: 0.5rem; }
  .frame { margin-bottom: 0.5rem; }
  .detail { grid-template-columns: 1fr; }
  .clock { text-align: start; }
  .fiction { font-size: 1.15rem; }
}

/* This is a phone with large text, as style.css explains. */
@media (width < 17.5rem) {
  .reading { padding-inline: 0.4rem; }
  /* This makes room for "Workbench," at its full size. */
  .opening h2 { margin-right: -0.4rem; letter-spacing: -0.045em; }
}

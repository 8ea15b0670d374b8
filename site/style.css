@import "stet/look";

@palette { color: #7a5cd6 }

:root {
  --night: #120e24;
  --panel: #1e1838;
  --edge: #ffffff1f;
  --cream: #f7efe2;
  --dim: #b3a9cc;
  --brass: #e3bc72;
  --serif: "Iowan Old Style", "Palatino Linotype", Palatino, "Book Antiqua", Georgia, "Liberation Serif", serif;
  --radius: 12px;
  background: var(--night);
}

h1, h2, h3 { font-family: var(--serif); font-weight: 400; letter-spacing: 0; }

.page {
  display: flex;
  flex-direction: column;
  min-height: 100dvh;
  background: radial-gradient(70rem 42rem at 50% 24rem, #2b2058, transparent) no-repeat var(--night);
  color: var(--cream);
}

.masthead { display: flex; align-items: center; gap: 0.25rem; padding: 0.9rem 1.75rem; }
.masthead h1 { margin: 0 auto 0 0; font-size: 1.3rem; }
.masthead em { color: var(--brass); }

.page > .alert { align-self: center; margin: 0.25rem 0.6rem 0.75rem; }

/* The parts of the reading that come after its opening. */
section + section { margin-top: clamp(3.5rem, 8vw, 6rem); }
section > header { display: block; max-width: 38rem; margin: 0 auto 2rem; text-align: center; }
section > header h2 { margin: 0 0 0.6rem; font-size: clamp(1.7rem, 3.6vw, 2.5rem); line-height: 1.15; }
section > header p { margin: 0; color: var(--dim); font-size: 1rem; text-wrap: balance; }

p.eyebrow {
  margin: 0 0 0.6rem;
  color: var(--brass);
  font-size: 0.75rem;
  font-weight: 600;
  letter-spacing: 0.16em;
  text-transform: uppercase;
}

/* The page's own buttons are round, and most are just an outline, in the color --outline-color. */
.round { min-height: 2.6rem; padding-inline: 1.1rem; border-radius: 2rem; }
.outlined { background: none; box-shadow: inset 0 0 0 1px var(--outline-color, #ffffff44); }
.outlined:hover { background: var(--panel); }

/* A dot in a wish's color, which comes from --bead. */
.bead {
  display: inline-block;
  flex: none;
  width: 0.7em;
  height: 0.7em;
  border-radius: 50%;
  background: radial-gradient(circle at 32% 28%, #fffc, transparent 45%), var(--bead);
  box-shadow: 0 0 0.5em color-mix(in srgb, var(--bead) 60%, transparent);
}

@media (width < 40rem) {
  .masthead { padding: 0.5rem 0.5rem 0.25rem 0.9rem; }
  .masthead h1 { font-size: 1.05rem; }
  .masthead button span { position: absolute; width: 1px; height: 1px; overflow: hidden; clip-path: inset(50%); }
}

/* A phone is this narrow only when its text is large. The words keep their size, so each sheet
   stacks its columns and gives up its margins. A word that's still too wide goes on below.
   A media query can't read a variable, so each sheet repeats this width. */
@media (width < 17.5rem) {
  .page { overflow-wrap: anywhere; }
  .masthead { flex-wrap: wrap; padding-inline: 0.4rem; }
  .masthead h1 { flex: 1 1 7rem; }
  .round { padding: 0.3rem 0.8rem; white-space: normal; }
  .confirm { width: calc(100% - 0.8rem); max-width: none; padding-inline: 0.7rem; }
  .confirm button { max-width: 100%; white-space: normal; }
}

@media (prefers-reduced-motion: reduce) {
  *, ::before, ::after { animation: none !important; transition: none !important; }
}

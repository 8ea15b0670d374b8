.cards { display: flex; flex-wrap: wrap; justify-content: center; gap: 1rem; }

article {
  display: grid;
  flex: 0 1 31rem;
  grid-template-columns: clamp(4.5rem, 20vw, 7.5rem) 1fr;
  align-items: center;
  gap: clamp(0.9rem, 3vw, 1.5rem);
  padding: clamp(0.9rem, 3vw, 1.5rem);
  border: 1px solid var(--edge);
  border-radius: 20px;
  background: var(--panel);
}
.question { border-style: dashed; background: none; }

h3 { margin: 0 0 0.6rem; font-size: 1.35rem; line-height: 1.2; }
.dilemma h3 { color: var(--brass); }
ol { display: grid; gap: 0.4rem; margin: 0; padding: 0; list-style: none; }
li { display: flex; align-items: center; gap: 0.6rem; margin: 0; font: 1.05rem/1.2 var(--serif); }

svg { width: 100%; }
.dilemma svg { animation: go-round 24s linear infinite; }
path { fill: none; stroke: currentColor; stroke-width: 1.8; stroke-linecap: round; stroke-linejoin: round; }
text { fill: var(--dim); font: italic 34px var(--serif); }

@keyframes go-round { to { rotate: 1turn; } }

/* This is a phone with large text, as style.css explains. */
@media (width < 17.5rem) {
  article { grid-template-columns: 1fr; padding-inline: 0.5rem; }
  svg { width: 4.5rem; }
}

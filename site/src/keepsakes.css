.keepsakes { margin-top: 2rem; }
.primary { background: var(--brass); color: var(--night); }

/* These two brighten alike under the pointer, so the outlined one doesn't fill. */
button:hover { filter: brightness(1.12); }
.outlined:hover { background: none; }

/* This is a phone with large text, as style.css explains. */
@media (width < 17.5rem) {
  button { max-width: 100%; }
}

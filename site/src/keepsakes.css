.keepsakes { margin-top: 2rem; }
button { min-height: 2.6rem; padding-inline: 1.1rem; border-radius: 2rem; }
button.primary { background: var(--brass); color: var(--night); }
button:not(.primary) { background: none; box-shadow: inset 0 0 0 1px #ffffff44; }
button:hover { filter: brightness(1.12); }

@media (width < 17.5rem) {
  button { max-width: 100%; padding: 0.3rem 0.8rem; white-space: normal; }
}

.ask, .back { min-height: 2.6rem; padding-inline: 1.1rem; border-radius: 2rem; background: none; }
.ask:hover, .back:hover { background: var(--panel); }
.ask { margin-top: 1rem; box-shadow: inset 0 0 0 1px var(--brass); color: var(--brass); }
.back { justify-self: center; margin-top: 0.4rem; box-shadow: inset 0 0 0 1px #ffffff44; }

@media (width < 17.5rem) {
  .ask, .back { padding: 0.3rem 0.8rem; white-space: normal; }
}

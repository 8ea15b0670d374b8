.ask { --outline-color: var(--brass); margin-top: 1rem; color: var(--brass); }
.back { justify-self: center; margin-top: 0.4rem; }

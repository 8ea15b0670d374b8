.ask {
  min-height: 2.6rem;
  margin-top: 1rem;
  padding-inline: 1.1rem;
  border-radius: 2rem;
  background: none;
  box-shadow: inset 0 0 0 1px var(--brass);
  color: var(--brass);
}
.ask:hover { background: var(--panel); }

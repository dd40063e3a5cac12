.totals :global(:is(table th, table td)) {
  height: auto;
  padding: 0.35rem 0.2rem;
  background: var(--panel);
  font-size: 0.8rem;
}

dl {
  display: grid;
  grid-template-columns: 1.4fr 1fr 1fr 1.6fr 1fr 0.7fr;
  gap: 0.3rem 0.5rem;
  padding: 0.45rem 0.75rem;
  border-radius: var(--radius);
  background: var(--paper);
}

dl > div { min-width: 0; }
dt { color: var(--muted-foreground); font-size: 0.72rem; font-weight: 400; }
dd { margin: 0; font-size: 0.85rem; white-space: nowrap; }
.first dd { font-weight: 700; }

@media (width < 44rem) {
  dl { grid-template-columns: 1.7fr 1fr 1fr; }
  dd { font-size: 0.8rem; }
}

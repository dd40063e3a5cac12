.page {
  display: grid;
  grid-template-columns: minmax(0, 1fr);
  gap: 0.9rem;
  max-width: 88rem;
  margin-inline: auto;
  padding: 1rem clamp(0.5rem, 2vw, 1.5rem) 2rem;
}

/* A ring round the whole page would say nothing, and the Tab key doesn't stop there. */
.page > :global([role="tabpanel"]) { outline: none; }

header { display: flex; align-items: center; gap: 0.75rem; }
.buttons { display: flex; }
hgroup { flex: 1; }
h1 { margin: 0; font-size: 1.35rem; letter-spacing: -0.02em; }
hgroup p { margin: 0; color: var(--muted-foreground); font-size: 0.88rem; }

.logo {
  display: grid;
  flex: none;
  place-items: center;
  width: 2.6rem;
  height: 2.6rem;
  border-radius: 0.75rem;
  background: linear-gradient(135deg, var(--charge), var(--supply));
  color: white;
  font-size: 1.5rem;
}

main {
  --level: var(--foreground);
  --other-level: var(--proposal);
  display: grid;
  grid-template-columns: minmax(0, 1fr) 21.5rem;
  align-items: start;
  gap: 0.9rem;
}

main.shows-proposal { --level: var(--proposal); --other-level: var(--foreground); }
.season, .column { display: grid; grid-template-columns: minmax(0, 1fr); gap: 0.9rem; }

@media (width < 66rem) {
  main { grid-template-columns: repeat(2, minmax(0, 1fr)); align-items: stretch; }
  .column { display: contents; }
  .column:first-child > :global(*) { grid-column: 1 / -1; }
  .detail { order: 1; }
}

@media (width < 44rem) {
  main { grid-template-columns: minmax(0, 1fr); }
  header { gap: 0.5rem; }
  h1 { font-size: 1.05rem; }
  hgroup p, .logo { display: none; }
}

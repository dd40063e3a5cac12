.cards { display: grid; grid-template-columns: repeat(6, minmax(0, 1fr)); gap: 0.6rem; }

.example-note { grid-column: 1 / -1; margin: 0; color: var(--proposal); font-size: 0.85rem; }

.setup-card {
  display: grid;
  grid-template: auto auto 1.6rem / minmax(0, 1fr);
  align-content: start;
  place-items: center stretch;
  gap: 0.05rem;
  height: auto;
  padding: 0.5rem 0.75rem;
  border: 1px solid var(--border);
  border-radius: 0.75rem;
  background: var(--panel);
  text-align: start;
}

.setup-card:hover { border-color: var(--proposal); }
.setup-card > * { overflow: hidden; text-overflow: ellipsis; white-space: nowrap; }
.sparkline { width: 100%; height: 100%; fill: var(--tone); opacity: 0.55; }

.title {
  display: flex;
  align-items: center;
  justify-content: space-between;
  color: var(--muted-foreground);
  font-size: 0.78rem;
}

@media (width < 66rem) {
  .cards { grid-template-columns: repeat(3, minmax(0, 1fr)); gap: 0.4rem; }
}

@media (width < 40rem) {
  .setup-card { padding-inline: 0.5rem; font-size: 0.8rem; }
  .setup-card .note, .title { font-size: 0.68rem; }
  .setup-card .note { line-height: 1.15; white-space: normal; }
}

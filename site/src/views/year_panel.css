dl { display: flex; flex-wrap: wrap; gap: 0.3rem 2.5rem; }
dt { color: var(--foreground); font-weight: 400; }
dd { margin: 0; }

.year-cost { font-size: 1.15rem; font-weight: 700; }
.year-misfit { color: var(--price); font-size: 0.82rem; font-weight: 600; overflow-wrap: anywhere; }

h3, h4 { font-size: 0.9rem; }
h4 { margin: 0; }
.panel .year-status { margin-block-start: -0.6rem; }

.schedules, .settings {
  display: grid;
  grid-template-columns: repeat(auto-fit, minmax(min(14rem, 100%), 1fr));
  gap: 0.6rem;
}

.schedule {
  display: grid;
  grid-template-columns: 1fr auto;
  align-content: start;
  align-items: baseline;
  gap: 0.1rem 0.5rem;
  height: auto;
  padding: 0.55rem 0.75rem;
  border: 1px solid var(--border);
  border-radius: 0.75rem;
  text-align: start;
  white-space: normal;
}

.schedule:hover { border-color: var(--proposal); }

.schedule[aria-pressed="true"] {
  border-color: var(--proposal);
  background: color-mix(in srgb, var(--proposal) 10%, transparent);
  box-shadow: 0 0 0 1px var(--proposal);
}

.kind { font-weight: 600; }
.difference { font-size: 0.85rem; }
.difference, .schedule .note { grid-column: 1 / -1; }

.settings { grid-template-columns: repeat(auto-fill, minmax(min(19rem, 100%), 1fr)); gap: 0.9rem; }
.setting { display: grid; align-content: start; gap: 0.35rem; }
.actions { display: flex; flex-wrap: wrap; gap: 0.5rem; }

@media (width < 40rem) {
  .actions button { flex: 1 1 auto; }
}

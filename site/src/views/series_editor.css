.presets { display: flex; flex-wrap: wrap; align-items: center; gap: 0.4rem; }

.presets [aria-pressed="true"] {
  background: color-mix(in srgb, var(--proposal) 16%, transparent);
  box-shadow: 0 0 0 1px var(--proposal);
}

.ways { display: grid; grid-template-columns: minmax(0, 1fr); gap: 0.7rem; }

.sharing { display: flex; align-items: center; gap: 0.6rem; overflow-wrap: anywhere; }
.sharing button { flex: none; }

footer { display: flex; align-items: center; gap: 0.4rem; }
footer select { width: auto; min-width: 0; }
footer .primary { margin-inline-start: auto; }

dl { display: grid; gap: 0.55rem; }
dl > div { display: grid; grid-template-columns: 1fr auto; align-items: baseline; gap: 0.15rem; }
dt { color: var(--foreground); font-weight: 400; }
dd { margin: 0; }

.amount { font-size: 1.15rem; font-weight: 700; }
.bar { grid-column: 1 / -1; height: 0.5rem; border-radius: 1rem; background: var(--muted); }

.bar span {
  display: block;
  height: 100%;
  border-radius: inherit;
  background: var(--bar);
  transition: width 0.2s, margin 0.2s;
}

.bare { --bar: var(--hold); }
.own { --bar: var(--foreground); }
.proposed { --bar: var(--proposal); }
[aria-busy="true"] dd { opacity: 0.25; }

.verdict {
  display: grid;
  padding: 0.6rem 0.75rem;
  border-radius: var(--radius);
  background: color-mix(in srgb, var(--proposal) 10%, transparent);
}

.verdict span { font-size: 0.85rem; }
.actions { display: flex; gap: 0.5rem; }
.actions .primary { flex: 1; }

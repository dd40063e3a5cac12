.help { display: grid; gap: 0.5rem; font-size: 0.9rem; }
.help > * { margin: 0; }
.help > h3 { margin-block-start: 0.5rem; font-size: 0.95rem; }

ul { display: grid; gap: 0.3rem; padding: 0; list-style: none; }
li { margin: 0; padding-inline-start: 0.6rem; border-inline-start: 4px solid var(--mode); }

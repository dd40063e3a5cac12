.tools { display: flex; flex-wrap: wrap; align-items: center; gap: 0.5rem 0.9rem; }
.tools > label { display: flex; align-items: center; gap: 0.5rem; white-space: nowrap; }

.brushes { display: flex; gap: 0.45rem; margin-inline-end: auto; }
.brushes button { font-weight: 600; }
.brushes button :global(svg) { color: var(--mode); }

.brushes [aria-pressed="true"] {
  border-color: var(--mode);
  background: color-mix(in srgb, var(--mode) 38%, var(--panel));
  box-shadow: 0 0 0 2px var(--mode);
  color: var(--foreground);
}

.brushes [aria-pressed="true"] :global(svg) { color: inherit; }

@media (width < 40rem) {
  .brushes { width: 100%; }
  .brushes button, .tools > label { flex: 1; }
  .tools { column-gap: 0.25rem; }
}

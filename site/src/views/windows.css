header { display: flex; align-items: center; gap: 0.4rem; }
h2 { flex: 1; }
h3 { color: var(--muted-foreground); font-size: 0.8rem; font-weight: 600; }

ol, ul { display: grid; gap: 0.35rem; padding: 0; list-style: none; }
ol { max-height: 20rem; overflow-y: auto; }
li { margin: 0; }

.window {
  display: grid;
  grid-template-columns: 5.2rem auto 1fr;
  align-items: center;
  gap: 0 0.5rem;
  padding: 0.4rem 0.6rem;
  border-radius: var(--radius);
  background: color-mix(in srgb, var(--mode) 14%, transparent);
}

.mode { display: flex; align-items: center; gap: 0.3rem; }
.mode :global(svg) { color: var(--mode); }
.when { font-size: 0.82rem; text-align: end; }
.misfit, .caution { grid-column: 1 / -1; font-size: 0.82rem; font-weight: 600; }
.misfit { color: var(--price); }
.caution { color: light-dark(#8a5200, var(--sun)); }

.by-count { grid-template-columns: repeat(auto-fill, minmax(5rem, 1fr)); font-size: 0.78rem; }
.by-count strong { display: block; font-size: 0.95rem; }

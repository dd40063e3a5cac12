ul { display: grid; gap: 0.7rem; padding: 0; list-style: none; }

.finding { display: grid; grid-template-columns: 1.7rem 1fr; align-items: center; margin: 0; }
.finding > :global(svg) { color: var(--tone, var(--hold)); font-size: 1.2rem; }
.finding strong { font-size: 0.9rem; }
.finding p { grid-column: 2; color: var(--muted-foreground); font-size: 0.82rem; }
.fine { --tone: var(--supply); }

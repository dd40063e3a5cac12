dl { display: flex; flex-wrap: wrap; gap: 0.3rem 2.5rem; }
dt { color: var(--foreground); font-weight: 400; }
dd { margin: 0; }

.year-cost { font-size: 1.15rem; font-weight: 700; }
.year-misfit { color: var(--price); font-size: 0.82rem; font-weight: 600; overflow-wrap: anywhere; }

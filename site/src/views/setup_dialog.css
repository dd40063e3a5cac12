.narrow-dialog { width: min(32rem, 100vw - 1rem); max-width: none; }
.wide-dialog { width: min(56rem, 100vw - 1rem); max-width: none; }

.body { display: grid; grid-template-columns: minmax(0, 1fr); gap: 0.9rem; }
header { display: flex; align-items: center; justify-content: space-between; }
h2 { margin: 0; overflow-wrap: anywhere; }
footer { display: flex; justify-content: end; gap: 0.5rem; }

.reminder { margin: 0; color: var(--price); font-size: 0.85rem; }

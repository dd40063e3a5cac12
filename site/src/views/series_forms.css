form {
  display: grid;
  grid-template-columns: repeat(3, minmax(0, 1fr)) minmax(0, 1.3fr) 9rem;
  align-items: end;
  gap: 0.5rem;
  max-width: none;
  margin: 0;
}

form > button { place-self: end stretch; }
.note { grid-column: span 3; padding-block-end: 0.5rem; }
p { grid-column: 1 / -1; margin: 0; color: var(--price); font-size: 0.85rem; }

@media (width < 44rem) {
  form { grid-template-columns: minmax(0, 1.3fr) repeat(2, minmax(0, 1fr)); }
  form > label:last-of-type { white-space: nowrap; }
  form > button { grid-column: span 2; }
  .note { grid-column: 1 / -1; padding: 0; }
}

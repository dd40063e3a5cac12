.months {
  display: grid;
  grid-template-columns: repeat(auto-fill, minmax(7rem, 1fr));
  align-items: start;
  gap: 0.5rem;
}

small { display: block; color: var(--muted-foreground); overflow-wrap: anywhere; }
.alert { margin: 0; }

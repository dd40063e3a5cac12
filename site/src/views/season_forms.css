/* A name may be one long word. */
form { grid-template-columns: minmax(0, 1fr); overflow-wrap: anywhere; }
select { min-width: 0; }

.months {
  display: grid;
  grid-template-columns: repeat(auto-fill, minmax(7rem, 1fr));
  align-items: start;
  gap: 0.5rem;
}

small { display: block; color: var(--muted-foreground); }
.alert { margin: 0; }

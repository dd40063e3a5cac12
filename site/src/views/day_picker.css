@media (width < 40rem) {
  .segmented { width: 100%; }
  .segmented button { flex: 1; min-width: 0; padding-inline: 0; }
}

.shield { position: fixed; z-index: 100; width: 1.5rem; aspect-ratio: 1; translate: -50% -50%; }

/* A finger's second tap may land some way from its first. */
@media (any-pointer: coarse) {
  .shield { width: 5rem; }
}

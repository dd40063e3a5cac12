.shield { position: fixed; z-index: 100; width: 1.5rem; aspect-ratio: 1; translate: -50% -50%; }

/* A finger's second tap may land some way from its first. */
@media (any-pointer: coarse) {
  .shield { width: 5rem; }
}

/* Nothing is animated here. The transition is a timer, whose delay keeps the pointer off the surface
   for half a second after a list has closed. It's dropped while one is open, so that the pointer
   goes off at once. */
.guarded-surface { transition: pointer-events 0s 0.5s allow-discrete; }

.guarded-lists:has(:global(select:open)) + :global(*) .guarded-surface {
  pointer-events: none;
  transition: none;
}

/* A finger that moves up or down scrolls the page, and one that moves sideways paints. */
.surface {
  position: relative;
  grid-area: surface;
  border-radius: 5px;
  cursor: crosshair;
  touch-action: pan-y pinch-zoom;
  user-select: none;
}

.surface.locked { --mode: var(--foreground); cursor: default; }

.footprint { position: absolute; inset-block: 0; opacity: 0; pointer-events: none; }
.surface:is(:focus-visible, .painting) .footprint { opacity: 1; }

@media (hover: hover) {
  .surface:hover .footprint { opacity: 1; }
}

.outline {
  position: absolute;
  inset-inline: 0;
  border: 2px solid var(--mode);
  border-radius: 5px;
  background: color-mix(in srgb, var(--mode) 15%, transparent);
}

.cursor { position: absolute; left: 50%; z-index: 2; }

.cursor span {
  position: absolute;
  padding: 0.1rem 0.4rem;
  border-radius: 0.35rem;
  background: var(--foreground);
  color: var(--background);
  font-size: 0.72rem;
  white-space: nowrap;
  translate: -50% -100%;
}

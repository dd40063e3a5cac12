/* A finger that moves up or down scrolls the page, and one that moves sideways paints. */
.surface {
  position: relative;
  grid-area: surface;
  border-radius: 5px;
  cursor: crosshair;
  touch-action: pan-y pinch-zoom;
  user-select: none;
}

/* The list of "Paint on" is the browser's own, so the page can't tell where a click closed it. */
.surface { transition: pointer-events 0s 0.5s allow-discrete; }
:global(.above:has(select:open) + .board) .surface { pointer-events: none; transition: none; }

.surface.locked { --mode: var(--foreground); cursor: default; }

.footprint { position: absolute; inset-block: 0; opacity: 0; pointer-events: none; }
.surface:is(:focus-visible, .painting) .footprint { opacity: 1; }

@media (hover: hover) {
  .surface:hover .footprint { opacity: 1; }
}

.outline {
  position: absolute;
  inset-inline: 0;
  border: 2px solid var(--mode);
  border-radius: 5px;
  background: color-mix(in srgb, var(--mode) 15%, transparent);
}

.cursor { position: absolute; left: 50%; z-index: 2; }

.cursor span {
  position: absolute;
  padding: 0.1rem 0.4rem;
  border-radius: 0.35rem;
  background: var(--foreground);
  color: var(--background);
  font-size: 0.72rem;
  white-space: nowrap;
  translate: -50% -100%;
}

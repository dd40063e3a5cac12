.track {
  display: grid;
  grid-template-rows: 4px minmax(0, 1fr);
  gap: 2px;
  height: var(--day-height);
  padding-block: 3px;
}

.plot { position: relative; }
svg { display: block; width: 100%; height: 100%; }
.plot svg { position: absolute; border-radius: 5px; }
.prices { fill: var(--price); shape-rendering: crispEdges; }

.period { fill: var(--mode); }
.period rect { opacity: 0.13; }
.period polygon { opacity: 0.55; }
.reserve { fill: var(--foreground); opacity: 0.16; }

polyline { fill: none; vector-effect: non-scaling-stroke; stroke-linejoin: round; }
.other { stroke: var(--other-level); stroke-width: 1.5; stroke-dasharray: 4 3; }
.level { stroke: var(--level); stroke-width: 1.75; }

.name {
  position: absolute;
  bottom: 5px;
  overflow: hidden;
  font-size: 0.68rem;
  font-weight: 600;
  text-align: center;
  opacity: 0.8;
}

.dry {
  position: absolute;
  inset-block: 0;
  background: repeating-linear-gradient(-45deg, var(--hatch) 0 1.5px, transparent 1.5px 6px);
  opacity: 0.3;
  --hatch: var(--hold);
}

.dry.costly { --hatch: var(--price); opacity: 0.45; }

/* A pin slides from starting at its time to ending at it, so that it stays inside the day. */
.pin {
  position: absolute;
  top: 4px;
  padding: 0 0.35rem;
  border-radius: 1rem;
  background: color-mix(in srgb, var(--panel) 88%, transparent);
  font-size: 0.68rem;
  line-height: 1.5;
  white-space: nowrap;
  translate: calc(-1 * var(--across));
}

.pin.limit-sun_spilled { background: var(--sun); color: #3a2a00; }
.pin.costly { z-index: 1; background: var(--price); color: var(--panel); font-weight: 600; }

@media (width < 40rem) {
  .name { display: none; }
  .pin { font-size: 0.6rem; }
  .pin:not(.costly) .word { display: none; }
}

.track {
  display: grid;
  grid-template-rows: 4px minmax(0, 1fr);
  gap: 2px;
  height: var(--day-height);
  padding-block: 3px;
}

.plot { position: relative; }
svg { display: block; width: 100%; height: 100%; }
.plot svg { position: absolute; border-radius: 5px; }
.prices { fill: var(--price); shape-rendering: crispEdges; }

.period { fill: var(--mode); }
.period rect { opacity: 0.2; }
.period polygon { opacity: 0.5; }
.reserve { fill: var(--foreground); opacity: 0.16; }

polyline { fill: none; vector-effect: non-scaling-stroke; stroke-linejoin: round; }
.other { stroke: var(--other-level); stroke-width: 1.5; stroke-dasharray: 4 3; }
.level { stroke: var(--level); stroke-width: 1.75; }

.name {
  position: absolute;
  bottom: 5px;
  overflow: hidden;
  font-size: 0.68rem;
  font-weight: 600;
  text-align: center;
  opacity: 0.8;
}

.dry {
  position: absolute;
  inset-block: 0;
  background: repeating-linear-gradient(-45deg, var(--hatch) 0 1.5px, transparent 1.5px 6px);
  opacity: 0.3;
  --hatch: var(--hold);
}

.dry.costly { --hatch: var(--price); opacity: 0.45; }

.pin {
  position: absolute;
  top: 4px;
  padding: 0 0.35rem;
  border-radius: 0 1rem 1rem 0;
  background: color-mix(in srgb, var(--panel) 88%, transparent);
  font-size: 0.68rem;
  line-height: 1.5;
  white-space: nowrap;
}

.pin.late { border-radius: 1rem 0 0 1rem; translate: -100%; }
.pin.limit-sun_spilled { background: var(--sun); color: #3a2a00; }
.pin.costly { z-index: 1; background: var(--price); color: var(--panel); font-weight: 600; }

@media (width < 40rem) {
  .name { display: none; }
  .pin, .pin.late { padding: 1px 2px; border-radius: 3px; font-size: 0.56rem; line-height: 1.15; }
  .word { display: block; }
}

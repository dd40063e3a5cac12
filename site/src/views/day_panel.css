header { display: flex; flex-wrap: wrap; align-items: center; justify-content: space-between; gap: 0.5rem; }
h2 small { color: var(--muted-foreground); font-size: 0.85rem; font-weight: 400; }

.charts {
  position: relative;
  margin-inline: var(--left-gutter) var(--right-gutter);
  touch-action: pan-y pinch-zoom;
  user-select: none;
}

.marker { position: absolute; inset-block: 0 1.2rem; background: var(--foreground); opacity: 0.08; }
.price-chart { position: relative; height: 3rem; margin-block: 1.1rem 1.4rem; }
.flow-chart { position: relative; height: 9.5rem; margin-block-end: 0.5rem; }
svg { display: block; width: 100%; height: 100%; overflow: visible; }

polygon { fill: var(--price); opacity: 0.1; }
polyline, line { fill: none; vector-effect: non-scaling-stroke; }
polyline { stroke: var(--price); stroke-width: 1.5; }
line { stroke: var(--foreground); }

.axis, .rate { position: absolute; font-size: 0.68rem; white-space: nowrap; }
.axis { right: calc(100% + 0.3rem); color: var(--muted-foreground); translate: 0 -50%; }
.rate { color: var(--price); font-weight: 700; text-align: center; }

.from_sun { --part: var(--sun); }
.from_battery { --part: var(--supply); }
.from_grid { --part: var(--price); }
.stored { --part: var(--charge); }
.sold { --part: color-mix(in srgb, var(--sun) 45%, var(--panel)); }
rect { fill: var(--part); }
i { background: var(--part); }

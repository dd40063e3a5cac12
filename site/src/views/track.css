.track {
  display: grid;
  grid-template-rows: 4px minmax(0, 1fr);
  gap: 2px;
  height: var(--day-height);
  padding-block: 3px;
}

.plot { position: relative; }
svg { display: block; width: 100%; height: 100%; }
.plot svg { position: absolute; border-radius: 5px; }
.prices { fill: var(--price); shape-rendering: crispEdges; }

.period { fill: var(--mode); }
.period rect { opacity: 0.13; }
.period polygon { opacity: 0.55; }
.reserve { fill: var(--foreground); opacity: 0.16; }

polyline { fill: none; vector-effect: non-scaling-stroke; stroke-linejoin: round; }
.other { stroke: var(--other-level); stroke-width: 1.5; stroke-dasharray: 4 3; }
.level { stroke: var(--level); stroke-width: 1.75; }

.name {
  position: absolute;
  bottom: 5px;
  overflow: hidden;
  font-size: 0.68rem;
  font-weight: 600;
  text-align: center;
  opacity: 0.8;
}

@media (width < 40rem) {
  .name { display: none; }
}

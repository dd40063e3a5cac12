.tools { display: flex; flex-wrap: wrap; justify-content: space-between; gap: 0.5rem; }
.tools > label { display: flex; align-items: center; gap: 0.5rem; white-space: nowrap; }

.chart { position: relative; margin: 0.75rem 1rem 0 2rem; user-select: none; }

svg {
  display: block;
  width: 100%;
  height: 12rem;
  margin-block-end: 0.25rem;
  border-radius: 5px;
  background: var(--paper);
  cursor: crosshair;
  touch-action: none;
}

rect { fill: var(--tone); opacity: 0.65; }
rect.current { opacity: 1; }

.axis, .pointed { position: absolute; font-size: 0.72rem; pointer-events: none; }
.axis { right: calc(100% + 0.35rem); color: var(--muted-foreground); }
.bottom { bottom: 1.4rem; }
.pointed { top: 0.3rem; left: 0.5rem; font-size: 0.82rem; font-weight: 600; }

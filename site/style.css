@import "stet/look";

@palette { color: #7a3fd1; gray: warm }

:root {
  --radius: 0.55rem;
  --font-size: 0.94rem;

  --paper: light-dark(#f6f3ec, #121413);
  --panel: light-dark(#ffffff, #1c1f1e);
  --charge: light-dark(#2f7de1, #62a6ff);
  --hold: light-dark(#9a8f7c, #a39a8a);
  --supply: light-dark(#0fa37f, #2fc79f);
  --sun: light-dark(#f2b01e, #f5c451);
  --proposal: light-dark(#7a3fd1, #bb96ff);
  --price: light-dark(#c2255c, #ff6b9d);

  /* The board and the charts under it leave these margins, so that their hours line up. */
  --left-gutter: 3.4rem;
  --right-gutter: 3.8rem;
}

html, body { background: var(--paper); font-variant-numeric: tabular-nums; }

.charge { --mode: var(--charge); }
.hold { --mode: var(--hold); }
.supply { --mode: var(--supply); }
.limit-empty { --tone: var(--price); }
.limit-charged { --tone: var(--charge); }
.limit-sun_spilled { --tone: var(--sun); }
.series-price { --tone: var(--price); }
.series-use { --tone: var(--hold); }
.series-sun { --tone: var(--sun); }
.series-export_price { --tone: var(--supply); }

.panel {
  display: grid;
  grid-template-columns: minmax(0, 1fr);
  gap: 0.75rem;
  align-content: start;
  padding: 1rem 1.15rem;
  border: 1px solid var(--border);
  border-radius: 0.9rem;
  background: var(--panel);
}

.panel h2 { font-size: 1.05rem; }
.panel :is(h2, h3, p, ul, ol, dl) { margin: 0; }

.note { color: var(--muted-foreground); font-size: 0.8rem; }
.hint { margin: -0.6rem 0 0; }

/* Stet adds a refused entry's message itself, so a view's own styles don't reach it. */
.one-line > .field-error { grid-column: 1 / -1; order: 1; margin: 0; }

.legend {
  display: flex;
  flex-wrap: wrap;
  gap: 0.2rem 1.1rem;
  padding: 0;
  color: var(--muted-foreground);
  font-size: 0.78rem;
  list-style: none;
}

.legend li { display: flex; align-items: center; gap: 0.4rem; margin: 0; }
:where(.legend i) { width: 1rem; height: 0.6rem; border-radius: 2px; }

@media (width < 40rem) {
  :root { --left-gutter: 2.5rem; --right-gutter: 2.7rem; }
  .panel { padding: 0.8rem 0.65rem; }
}

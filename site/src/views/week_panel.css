h2 { overflow-wrap: anywhere; }

.above { display: grid; align-items: center; min-height: 2.4rem; margin-block-end: 0.5rem; }
.above p { margin: 0; font-size: 0.9rem; }

.line { height: 0; border-top: 2px solid var(--level); border-radius: 0; }
.dashed { border-top: 2px dashed var(--other-level); }
.reserve-key { background: var(--foreground); opacity: 0.2; }

.price-key {
  width: 2rem;
  height: 4px;
  background: linear-gradient(to right, color-mix(in srgb, var(--price) 10%, transparent), var(--price));
}

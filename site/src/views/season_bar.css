.season-bar { display: flex; flex-wrap: wrap; align-items: center; gap: 0.3rem 1rem; }
.season-bar :global([role="tablist"]) { flex: 1 1 auto; flex-wrap: wrap; row-gap: 0; min-width: 0; margin: 0; }
.season-bar :global([role="tab"]) { height: auto; max-width: 100%; padding-block: 0.3rem; }

.season-label { display: grid; text-align: start; white-space: normal; overflow-wrap: anywhere; }
.season-name { font-weight: 600; }
small { color: var(--muted-foreground); font-size: 0.72rem; font-weight: 400; }

.edits { display: flex; flex-wrap: wrap; }

@media (width < 40rem) {
  .season-bar :global([role="tablist"]) { column-gap: 0.9rem; }
  .season-name { font-size: 0.85rem; }
  .edits { width: 100%; justify-content: space-between; }
  .edits button { gap: 0.15rem; padding-inline: 0.2rem; font-size: 0.8rem; }
}

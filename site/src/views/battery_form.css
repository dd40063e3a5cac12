/* Each label is in a div, so that a refused entry's message doesn't take the next cell. */
.pairs { display: grid; grid-template-columns: repeat(2, minmax(0, 1fr)); gap: 0.9rem; }

.board {
  --day-height: 3.7rem;
  display: grid;
  grid-template:
    ". hours ."
    "days surface costs" / var(--left-gutter) minmax(0, 1fr) var(--right-gutter);
}

.hours { grid-area: hours; position: relative; height: 1.2rem; }

.hours span {
  position: absolute;
  translate: -50%;
  color: var(--muted-foreground);
  font-size: 0.72rem;
}

.days { grid-area: days; }
.costs { grid-area: costs; justify-items: end; font-size: 0.85rem; }
.days, .costs { display: grid; grid-auto-rows: var(--day-height); align-items: center; }

@media (width < 40rem) {
  .board { --day-height: 3.1rem; }
  .costs { font-size: 0.72rem; }
  .hours .minor { display: none; }
}

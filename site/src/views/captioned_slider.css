/* The words have a line of their own, so the slider doesn't move when they change. */
.captioned { display: grid; grid-template-columns: auto minmax(0, 1fr); }
small { font-size: 0.8rem; white-space: nowrap; color: var(--faint); }
.reading { font-variant-numeric: tabular-nums; color: var(--cream); }
.remark { text-align: end; }
input { grid-column: 1 / -1; min-width: 0; min-height: var(--slider-height); }

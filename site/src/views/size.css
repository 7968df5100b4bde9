/* The words have a line of their own, so the slider doesn't move when they change. */
.size { grid-area: 3 / 2; display: grid; grid-template-columns: auto minmax(0, 1fr); column-gap: 0.5rem; }
small { font-size: 0.8rem; white-space: nowrap; color: var(--faint); }
.height span { font-variant-numeric: tabular-nums; color: var(--cream); }
.remark { text-align: end; }
input { grid-column: 1 / -1; min-width: 0; min-height: 1.6rem; --ring: var(--ink); }
.busy input { opacity: 0.45; }

@media (pointer: coarse) { input { min-height: 2.2rem; } }

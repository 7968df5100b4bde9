/* The words have a line of their own, so the slider doesn't move when they change. */
.world-size { flex: none; display: grid; grid-template-columns: auto minmax(0, 1fr); width: var(--world-size-width); }
small { font-size: 0.8rem; line-height: 1rem; white-space: nowrap; color: var(--faint); }
.setting { font-variant-numeric: tabular-nums; color: var(--cream); }
.remark { text-align: end; }
input { grid-column: 1 / -1; min-width: 0; min-height: 1.6rem; }

@media (pointer: coarse) { input { min-height: 2.2rem; } }

output { font-variant-numeric: tabular-nums; color: var(--cream); }

dl { display: grid; grid-template-columns: repeat(4, 1fr); margin: 0; transition: opacity 0.2s; }
dl.stale { opacity: 0.4; }
dl div { display: flex; flex-direction: column-reverse; }
dt { font-size: 0.75rem; font-weight: 400; color: var(--faint); }
dd { margin: 0; font: 1.15rem var(--font-heading); font-variant-numeric: lining-nums tabular-nums; color: var(--cream); }

.progress { display: flex; align-items: center; justify-content: space-between; gap: 1rem; color: var(--faint); }
.progress progress { flex: 1; min-width: 0; }

svg {
  display: block;
  width: min(100%, 22rem);
  margin-inline: auto;
  border-radius: var(--radius);
  cursor: pointer;
  touch-action: none;
  user-select: none;
}

path { fill: none; stroke-linecap: round; }
.rim { stroke: var(--line); stroke-width: 2; }
.ticks { stroke: #59628f; }
.span { stroke-width: 2; opacity: 0.85; }
.needle { stroke: var(--cream); stroke-width: 1.2; }
.handle { fill: var(--cream); filter: drop-shadow(0 0 4px #ffd9a0); cursor: grab; }

text { font-size: 12.5px; font-variant-numeric: tabular-nums; text-anchor: middle; }
.ratio { font: 27px var(--font-heading); fill: var(--cream); }
.ember { fill: var(--ember); }
.pearl { fill: var(--pearl); }

.landmarks { display: grid; grid-template-columns: 1fr 1fr; gap: 0.35rem; }

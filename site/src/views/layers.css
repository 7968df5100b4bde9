section { outline: none; }
ul { display: grid; gap: 0.35rem; margin: 0; padding: 0; list-style: none; }
.note { margin: 0; color: var(--faint); }

.layer {
  display: grid;
  grid-template-columns: auto minmax(0, 1fr) 2.5rem;
  align-items: center;
  column-gap: 0.25rem;
  min-height: 6.8rem;
  margin: 0;
  padding: 0.2rem 0.3rem;
  border-radius: var(--radius);
  background: var(--panel);
}

.title { display: flex; flex-wrap: wrap; align-items: baseline; justify-content: space-between; column-gap: 0.5rem; }
.title b { font-weight: 500; color: var(--cream); }
.resting .title b { color: var(--faint); }
small { font-size: 0.8rem; color: var(--faint); }

.more { grid-column: 2; display: flex; align-items: center; gap: 0.6rem; }
.more input { flex: 1; min-width: 0; min-height: 0; --ring: var(--ink); }
.count { width: 4.4rem; text-align: end; white-space: nowrap; font-variant-numeric: tabular-nums; }
.layer > :global(button) { justify-self: center; }
.reset { grid-area: 3 / 3; align-self: end; min-height: 2rem; font-size: 0.8rem; }

.swatch {
  display: inline-block;
  flex: none;
  width: 0.9rem;
  height: 0.9rem;
  border-radius: 50%;
  background: var(--ink);
  box-shadow: 0 0 0.5rem var(--ink);
}

dl { display: grid; grid-template-columns: auto auto; gap: 0.25rem 1rem; margin: 0.6rem 0 0; }
dt { font-weight: 400; color: var(--faint); }
dd { margin: 0; text-align: end; font-variant-numeric: tabular-nums; }

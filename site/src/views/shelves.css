.shelves { flex: 1; min-height: 0; }

.shapes { display: grid; grid-template-columns: repeat(3, 1fr); gap: 0; flex: none; }
.shapes :global([role="tab"]) { justify-content: center; padding-inline: 0; }
.shapes small { font-size: inherit; color: var(--faint); font-variant-numeric: tabular-nums; }

.shelf { min-height: 0; margin: 0 -0.6rem; padding: 0 0.6rem 1rem; overflow-y: auto; }
.hint { margin: 0.1rem 0 0.6rem; font-size: 0.82rem; color: var(--faint); }
.nothing { margin: 2rem 1rem; text-align: center; color: var(--faint); }

ul {
  display: grid;
  grid-template-columns: repeat(auto-fill, minmax(6.1rem, 1fr));
  gap: 0.4rem;
  margin: 0;
  padding: 0;
  list-style: none;
  transition: opacity 0.2s;
}

ul.stale { opacity: 0.35; }
li { margin: 0; }

button {
  position: relative;
  display: flex;
  flex-direction: column;
  align-items: center;
  gap: 0;
  width: 100%;
  padding: 0.25rem 0.1rem 0.4rem;
  border-radius: var(--radius);
  background: #070914;
  box-shadow: inset 0 0 0 1px #1b2040;
}

button:hover { background: #141a38; }
button[aria-pressed="true"] { box-shadow: inset 0 0 0 2px var(--ink); }
canvas { width: 92%; aspect-ratio: 1; }
b { font-size: 0.82rem; font-weight: 500; color: var(--cream); }
button small, .height { font-size: 0.66rem; white-space: nowrap; color: var(--faint); }
.tick { position: absolute; top: 0.3rem; right: 0.4rem; color: var(--ink); }

.tools { display: flex; gap: 0.5rem; width: min(100%, (100dvh - 5.25rem) * 0.8); min-width: min(100%, 21rem); }
input { flex: 1; width: 0; min-width: 0; font: italic 1.1rem var(--font-heading); }

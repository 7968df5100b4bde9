.tools { display: flex; gap: 0.5rem; width: min(100%, (100dvh - 5.25rem) * 0.8); min-width: min(100%, 21rem); }
input { flex: 1; width: 0; min-width: 0; font: italic 1.1rem var(--font-heading); }

@media (max-width: 700px) { .tools { width: auto; min-width: 0; margin: 0.25rem 0.75rem 0; } }

.tools {
  display: flex;
  flex-wrap: wrap;
  align-items: center;
  gap: 0.5rem;
  width: min(100%, (100dvh - var(--room-for-tools)) * 0.8);
  min-width: min(100%, 21rem);
  --world-size-width: 100%;
}

input { flex: 1; width: 0; min-width: 0; font: italic 1.1rem var(--font-heading); }

/* Where there's room, World size shares the buttons' row. */
@media (min-width: 1340px) and (pointer: fine) { .tools { min-width: 40.5rem; --world-size-width: 14rem; } }

@media (max-width: 700px) { .tools { width: auto; min-width: 0; margin: 0.25rem 0.75rem 0; } }

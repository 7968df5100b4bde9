.tools {
  display: flex;
  flex-wrap: wrap;
  align-items: center;
  gap: 0.5rem;
  width: min(100%, (100dvh - var(--room-for-tools)) * 0.8);
  min-width: min(100%, 21rem);
  --world-size-width: 100%;
}

input { flex: 1; width: 0; min-width: 0; font: italic 1.1rem var(--font-heading); }

/* Where there's room, World size shares the buttons' row. */
@media (min-width: max(1340px, 83.75em)) and (pointer: fine) { .tools { min-width: 40.5rem; --world-size-width: 14rem; } }

@media (max-width: max(700px, 43.75em)) { .tools { width: auto; min-width: 0; margin: 0.25rem 0.75rem 0; } }

/* A large font leaves the title no room beside the buttons, so they take another row. */
@media (min-width: 390px) and (max-width: 24em) {
  input { flex-basis: 100%; }
  button { flex: auto; }
}

/* Where a large font has folded three columns into two, there's room for more of the title. */
@media (min-width: 1101px) and (max-width: 61em) { .tools { min-width: min(100%, 24rem); } }

/* Its width and the heights of its rows are in style.css, with the rest of the layout. */
.tools { display: flex; flex-wrap: wrap; align-items: center; gap: var(--tools-gap); }

input { flex: 1; width: 0; min-width: 0; font: italic 1.1rem var(--font-heading); }

/* A large font leaves the title no room beside the buttons, so they take another row. */
@media (min-width: 390px) and (max-width: 24em) {
  input { flex-basis: 100%; }
  button { flex: auto; }
}

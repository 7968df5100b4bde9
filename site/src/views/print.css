/* The print is as large as the window's height allows, less room for the buttons under it. */
.print {
  position: relative;
  width: min(100%, (100dvh - 5.25rem) * 0.8);
  aspect-ratio: 4 / 5;
  background: #04050e;
  box-shadow: 0 0 0 1px var(--line);
}

canvas { position: absolute; inset: 0; width: 100%; height: 100%; }

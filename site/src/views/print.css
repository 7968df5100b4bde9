/* Its width and its easel are in style.css, with the rest of the layout. */
.print {
  position: relative;
  aspect-ratio: 4 / 5;
  background: #04050e;
  box-shadow: 0 0 0 1px var(--line);
}

canvas { position: absolute; inset: 0; width: 100%; height: 100%; }

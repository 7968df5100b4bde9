/* The print is as large as the window's height allows, less room for the buttons under it. */
.print {
  position: relative;
  width: min(100%, (100dvh - var(--room-for-tools)) * 0.8);
  aspect-ratio: 4 / 5;
  background: #04050e;
  box-shadow: 0 0 0 1px var(--line);
}

canvas { position: absolute; inset: 0; width: 100%; height: 100%; }

.easel { display: contents; }

@media (max-width: max(700px, 43.75em)) {
  .easel {
    position: sticky;
    top: calc(var(--stuck-height) - var(--print-height));
    z-index: 1;
    display: block;
    margin-top: 0.4rem;
    padding-block: 0.5rem;
    background: var(--night);
  }

  .print { width: calc(var(--print-height) * 0.8); margin-inline: auto; transform-origin: bottom; scale: var(--showing); }
}

@import "stet/look";

@palette { color: #f0b35a; gray: cool }

:root {
  color-scheme: dark;
  --font-size: 14px;
  --font-heading: "Iowan Old Style", "Palatino Linotype", Palatino, Georgia, "Liberation Serif", serif;
  --night: #090b18;
  --panel: #10142a;
  --line: #262c4d;
  --faint: #a0a8cc;
  --cream: #f3ecdd;
  --ember: #ff9d42;
  --pearl: #a9d4ff;
}

body { background: var(--night); }

/* The page is always dark, and the look's own surfaces take the same night blue. */
main.dark {
  --background: var(--night);
  --card: #151a36;
  --popover: #151a36;
  --secondary: #1d2345;
  --muted: #1d2345;
  --muted-foreground: var(--faint);
  --accent: var(--line);
  --border: var(--line);
}

h1 { margin: 0; font-size: 1.55rem; font-style: italic; font-weight: 400; color: var(--cream); }
h2 { margin: 0; font-size: 1.2rem; font-weight: 400; color: var(--cream); }

section { display: flex; flex-direction: column; gap: 0.5rem; }
section > header { display: flex; align-items: center; justify-content: space-between; gap: 0.5rem; }
section > p { margin: 0; }

button[aria-pressed="true"] { color: var(--cream); box-shadow: inset 0 0 0 1px #f0b35a; }

dialog { width: min(36rem, 100vw - 2rem); }

/* The rest of this sheet places the page's parts, and has each width where they're rearranged. The
   columns and controls grow with the browser's default font. So each such width also has a value in
   ems, which is the room that they need. */

:root { --slider-height: 1.6rem; }

/* On a wide screen, the print stays in the middle, and the columns beside it scroll by themselves. */
.studio {
  display: grid;
  grid-template:
    "header stage gallery" auto
    "controls stage gallery" minmax(0, 1fr)
    / clamp(19rem, 23vw, 24rem) minmax(0, 1fr) clamp(20rem, 27vw, 34rem);
  height: 100dvh;
  background: var(--night);
}

.studio > header { grid-area: header; padding: 1.1rem 1.25rem 0; }
.studio > header p { margin: 0.35rem 0 0; color: var(--faint); }

.stage {
  grid-area: stage;
  display: flex;
  flex-direction: column;
  gap: var(--stage-gap);
  align-items: center;
  justify-content: center;
  padding: var(--stage-gap) 0.5rem;

  /* The tools are two rows: World size, and then the buttons, whose height is the look's. */
  --stage-gap: 0.75rem;
  --tools-gap: 0.5rem;
  --caption-height: 1rem;
  --button-height: 2rem;
  --world-size-width: 100%;
  --world-size-height: calc(var(--caption-height) + var(--slider-height));
  --tools-height: calc(var(--world-size-height) + var(--tools-gap) + var(--button-height));

  /* The print is as large as the window's height allows, less the tools and a little to spare. */
  --spare-height: 0.65rem;
  --room-for-tools: calc(var(--tools-height) + 3 * var(--stage-gap) + var(--spare-height));
  --print-width: min(100%, (100dvh - var(--room-for-tools)) * 0.8);
}

.easel { display: contents; }
.print { width: var(--print-width); }
.tools { width: var(--print-width); min-width: min(100%, 21rem); }

.controls {
  grid-area: controls;
  display: flex;
  flex-direction: column;
  gap: 1.1rem;
  padding: 1rem 1.25rem;
  overflow-y: auto;
}

.gallery {
  grid-area: gallery;
  display: flex;
  flex-direction: column;
  gap: 0.75rem;
  min-height: 0;
  padding: 1.1rem 1.1rem 0;
  border-left: 1px solid var(--line);
  background: var(--panel);
}

/* A finger needs taller controls. */
@media (pointer: coarse) {
  :root { --slider-height: 2.2rem; }
  .stage { --button-height: 2.75rem; --spare-height: 0.8rem; }
}

/* Where there's room, World size shares the buttons' row. */
@media (min-width: max(1340px, 83.75em)) and (pointer: fine) {
  .stage { --world-size-width: 14rem; --tools-height: var(--world-size-height); --spare-height: 0.4rem; }
  .tools { min-width: 40.5rem; }
}

/* On a middling screen, the print stays put while one column scrolls beside it. */
@media (max-width: max(1100px, 61em)) {
  .studio {
    grid-template:
      "stage header" auto
      "stage controls" auto
      "stage gallery" auto
      / minmax(0, 1fr) 23rem;
    height: auto;
  }

  .stage { position: sticky; top: 0; height: 100dvh; padding-inline: 1rem; }
  .gallery { min-height: 80dvh; border-top: 1px solid var(--line); }
}

/* Where a large font has folded three columns into two, there's room for more of the title. */
@media (min-width: 1101px) and (max-width: 61em) { .tools { min-width: min(100%, 24rem); } }

/* On a phone, the print sticks to the top, and everything else scrolls under it. */
@media (max-width: max(700px, 43.75em)) {
  .studio {
    --print-height: min((100vw - 1.5rem) * 1.25, 62svh);
    --stuck-height: calc(var(--print-height) * 0.66);
    display: flex;
    flex-direction: column;
  }

  .stage { display: contents; }

  .easel {
    position: sticky;
    top: calc(var(--stuck-height) - var(--print-height));
    z-index: 1;
    display: block;
    margin-top: 0.4rem;
    padding-block: 0.5rem;
    background: var(--night);
  }

  .print { width: calc(var(--print-height) * 0.8); margin-inline: auto; transform-origin: bottom; scale: var(--showing); }
  .tools { width: auto; min-width: 0; margin: 0.25rem 0.75rem 0; }
  .controls, .gallery { order: 1; }
  .gallery { border-left: 0; }

  /* Whatever is given the focus is scrolled to below the print. */
  :is(.controls, .gallery, .tools) * { scroll-margin-top: calc(var(--stuck-height) + 1.5rem); }
}

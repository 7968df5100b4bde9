# Reviews

## 2027-01-09, at 65efd70

I drove the built page in Chromium by pointer, keyboard and emulated touch. Cards are counted on a
first visit's shelves, at Earth & Moon with speeds from 0 to 2.

### Bugs

**1. Moving one layer's Size can make another layer leap.**

- *Input.* On a first visit, pick the 80th card of Petals ("9 petals", Ember 4↺, 2.37 tall). While
  its row says "Finding sizes…", which lasts a few seconds, press End on its Size slider and remove
  the layer. Wait six seconds and press Undo. Then press the right arrow once on the blue Bean's Size.
- *Right answer.* The flower comes back with its slider and its path in agreement, and only the Bean
  changes when the Bean is slid. Rule 5 says "No other layer's paths change", and README.md says
  that a layer follows its slider once its stops are known.
- *What it did.* The flower came back with its thumb at the right end, stop 87, but still drawn at
  stop 0, and stayed so. Sliding the Bean then turned it into "16 petals", 3.31 tall.
- It also happens if the card is picked afresh in place of Undo. That way the first Horseshoe, after
  Page Up, became a Knot when the Bean was slid.

**2. With a larger default font, the gallery covers Download.**

- *Input.* Set the browser's default font size to 20 pixels, which is Chromium's "Large". Open the
  page with a mouse, in a window of 1366 by 768 or 1440 by 900.
- *Right answer.* The controls fit under the print, as the ticket asks at 1440 by 900, and as they do
  with the same font at 1339 wide.
- *What it did.* At 1366, Download is wholly hidden behind the gallery, so it can't be seen or
  clicked, and World size lies over the list of layers. At 1440, 70% of Download is hidden, and a
  click on its middle saves nothing. With a font of 24 pixels, Moons is hidden there too.

### For the owner to decide

README.md allows each of these, but they could hurt a user.

1. **Touching Size at other masses can lose a layer.** On the first print, turn to Twins, press right
   and then left on the gold flower's Size, and turn back to Earth & Moon. The flower is "Lost at
   these masses", though she left it on the very path that she found it on. The 34th card of Petals,
   treated so at Pluto & Charon, comes back as a Ring. Of the 60 cards that reach Twins, 11 are lost
   on the way back, and 3 come back visibly changed. Reset restores the path that was picked, but not
   a slide that she had made before.
2. **World size takes lace away.** At 4×, 299 of the 725 cards at the four landmarks have no room,
   including 100 of the first 201. Nothing marks them, and picking one ticks it but draws nothing.
3. **Enlarging the worlds can shrink them.** Keep only the gold flower, and go from 3× to 3.25×. The
   flower is left out, the print is framed afresh, and Ember is nearly 40% smaller on the screen.
4. **A reload forgets a Size that was moved during "Finding sizes…",** with no warning.
5. **Undo puts a layer back at the end of the list,** so the print's legend comes back in another
   order, and there's no control to reorder it.
6. **A Size slider can have just one stop.** The 13th card of Petals does, and its arc is three
   notches long. It's the only such slider of the 725.
7. **Download saves an incomplete print once a worker can't be fetched.** With the server gone and the
   cache cleared, turning the dial left one layer of four, and Download saved that. The page did ask
   for a reload, but Download itself gave no warning.

### What held

- I flew about 137,000 paths again with a separate, more precise integrator: every card and every
  Size stop at the four landmarks, the threads at each slider's start and ends, and the arcs from a
  third of those ends. None missed the tolerance, had a wrong label, or hit a world at a World size
  where the page keeps it. Nor did the stops that are nearest to the tolerance at twelve other masses.
  The worst gap was 9.5e-7. No slider that says "It would hit" ends far from the world that it names.
- The screen and the file have the same disks at 1× and 4×, at three landmarks. Going to 4× and back
  gives the same pixels and the same file.
- After each of 36 runs of ten random edits, a reload gave the same layers, sliders, arcs and pixels.
- I also tried two windows at once, eight removals and eight Undos, full storage, empty, long and
  right-to-left titles, Download while the dial turns, and a finger at 390 by 800. At the usual font,
  no control under the print is covered in 80 window sizes, from 320 to 2560 wide.

# Reviews

Fixed since: both bugs of the first review and its first gap, and the first two bugs of the second.
On the first review's second gap, the owner has decided that paths with no room stay left out.

## 2027-01-09, at 65efd70

I drove the built page in Chromium by pointer, keyboard and emulated touch. Cards are counted on a
first visit's shelves, at Earth & Moon with speeds from 0 to 2.

### Bugs

**1. Moving one layer's Size can make another layer leap.**

- *Input.* On a first visit, pick the 80th card of Petals ("9 petals", Ember 4↺, 2.37 tall). While
  its row says "Finding sizes…", which lasts a few seconds, press End on its Size slider and remove
  the layer. Wait six seconds and press Undo. Then press the right arrow once on the blue Bean's Size.
- *Right answer.* The flower comes back with its slider and its path in agreement, and only the Bean
  changes when the Bean is slid. Rule 5 says "No other layer's paths change", and README.md says
  that a layer follows its slider once its stops are known.
- *What it did.* The flower came back with its thumb at the right end, stop 87, but still drawn at
  stop 0, and stayed so. Sliding the Bean then turned it into "16 petals", 3.31 tall.
- It also happens if the card is picked afresh in place of Undo. That way the first Horseshoe, after
  Page Up, became a Knot when the Bean was slid.

**2. With a larger default font, the gallery covers Download.**

- *Input.* Set the browser's default font size to 20 pixels, which is Chromium's "Large". Open the
  page with a mouse, in a window of 1366 by 768 or 1440 by 900.
- *Right answer.* The controls fit under the print, as the ticket asks at 1440 by 900, and as they do
  with the same font at 1339 wide.
- *What it did.* At 1366, Download is wholly hidden behind the gallery, so it can't be seen or
  clicked, and World size lies over the list of layers. At 1440, 70% of Download is hidden, and a
  click on its middle saves nothing. With a font of 24 pixels, Moons is hidden there too.

### For the owner to decide

README.md allows each of these, but they could hurt a user.

1. **Touching Size at other masses can lose a layer.** On the first print, turn to Twins, press right
   and then left on the gold flower's Size, and turn back to Earth & Moon. The flower is "Lost at
   these masses", though she left it on the very path that she found it on. The 34th card of Petals,
   treated so at Pluto & Charon, comes back as a Ring. Of the 60 cards that reach Twins, 11 are lost
   on the way back, and 3 come back visibly changed. Reset restores the path that was picked, but not
   a slide that she had made before.
2. **World size takes lace away.** At 4×, 299 of the 725 cards at the four landmarks have no room,
   including 100 of the first 201. Nothing marks them, and picking one ticks it but draws nothing.
3. **Enlarging the worlds can shrink them.** Keep only the gold flower, and go from 3× to 3.25×. The
   flower is left out, the print is framed afresh, and Ember is nearly 40% smaller on the screen.
4. **A reload forgets a Size that was moved during "Finding sizes…",** with no warning.
5. **Undo puts a layer back at the end of the list,** so the print's legend comes back in another
   order, and there's no control to reorder it.
6. **A Size slider can have just one stop.** The 13th card of Petals does, and its arc is three
   notches long. It's the only such slider of the 725.
7. **Download saves an incomplete print once a worker can't be fetched.** With the server gone and the
   cache cleared, turning the dial left one layer of four, and Download saved that. The page did ask
   for a reload, but Download itself gave no warning.

### What held

- I flew about 137,000 paths again with a separate, more precise integrator: every card and every
  Size stop at the four landmarks, the threads at each slider's start and ends, and the arcs from a
  third of those ends. None missed the tolerance, had a wrong label, or hit a world at a World size
  where the page keeps it. Nor did the stops that are nearest to the tolerance at twelve other masses.
  The worst gap was 9.5e-7. No slider that says "It would hit" ends far from the world that it names.
- The screen and the file have the same disks at 1× and 4×, at three landmarks. Going to 4× and back
  gives the same pixels and the same file.
- After each of 36 runs of ten random edits, a reload gave the same layers, sliders, arcs and pixels.
- I also tried two windows at once, eight removals and eight Undos, full storage, empty, long and
  right-to-left titles, Download while the dial turns, and a finger at 390 by 800. At the usual font,
  no control under the print is covered in 80 window sizes, from 320 to 2560 wide.

## 2027-01-09, second review, at 9d4cd9b

I looked where the first review didn't: scrolling on a phone, the browser's own settings and
failures, and other masses and speeds. It was all in Chromium, with touch and high contrast emulated.
Cards are counted as above. I didn't try the first review's findings again.

### Bugs

**1. On a phone, scrolling the page can overwrite a layer's Size.**

- *Input.* At 390 by 800, slide the blue Bean five stops right, to 1.81 tall. Put a finger on that
  slider's track, four fifths of the way along, and swipe straight up to scroll to the gallery.
- *Right answer.* The page scrolls, and the design stays as it was. She has to scroll past every
  layer to reach the gallery, and a Size slider is 256 by 35 pixels of each row.
- *What it did.* The page scrolled, and the Bean went to stop 40, 2.78 tall. That was saved, with no
  Undo. Reset would go to stop 0, and not to her slide.
- The same swipe took World size from 1× to 3.5×, where both flowers are left out, and the slowest
  speed from 0 to 0.85. A bare slider on a blank page also moves, so confirm it on a real phone.

**2. On a phone or a tablet, picking one of the first cards moves the gallery under her finger.**

- *Input.* On a first visit at 390 by 800, scroll until the 4th card of Petals ("9 petals") is about
  590 pixels down the screen. Tap it, and a second later tap the same spot to take it out again.
- *Right answer.* The card stays put, as cards farther down do, and the print has its four layers.
- *What it did.* The gallery jumped down 137 pixels, nearly a whole row. The second tap picked the
  1st card, so the print had six layers.
- With the 1st card 660 pixels down, the jump takes it mostly off the screen. At 820 by 1180, cards
  in the first four rows jumped. At 1024 by 768 with a mouse, the first two rows did, by 114 pixels.

**3. If the browser's graphics restart, the print and the cards stay blank.**

- *Input.* Open the page with canvases drawn by the GPU, let the search finish, and restart the GPU
  process, as a driver's reset does. I used `--use-angle=swiftshader --ignore-gpu-blocklist
  --enable-gpu-rasterization`, and DevTools' `Browser.crashGpuProcess`.
- *Right answer.* The pictures come back, as the moons do. The browser gave the print's canvas back,
  with a `contextrestored` event.
- *What it did.* Thirty seconds later the print had only its moons, the cards had no pictures, and
  nothing said why. Picking a card brought the print back. The cards stayed blank until I went to
  another shelf and back. The design wasn't lost.

**4. In high-contrast mode, layers have no colors, and a light theme all but hides the cards' paths.**

- *Input.* Open the page with `forced-colors: active`, which is what Windows' contrast themes set.
- *Right answer.* She can tell the cards' shapes, read the dial, and see which layer is which.
- *What it did.* With a light theme, each card that isn't picked is a very pale blue path on white.
  The dial's handle and its "81.3 : 1" are cream on white. With a light or a dark theme, every
  layer's color button is an empty box, so nothing in the list says which Bean is the blue one.

### For the owner to decide

README.md allows each of these, or says that it's only tested.

1. **Size can run backward.** The first slider that she meets, the gold flower's, goes from 1.14 tall
   to 0.80 in ten stops to the right. Of 358 sliders at eight other masses, 68 are shorter there too.
2. **A card can show its path touching Pearl,** though paths that hit are said to be discarded. See the
   14th, 79th and 86th cards of Petals. The paths do miss, but Pearl's dot is larger than Pearl.
3. **A flower's name can miscount its petals.** The 86th card has three, one of them dented, and is
   called "4 petals". The 57th has a dented petal too, which is counted once.
4. **Undo can erase newer work.** Remove the gold flower, pick its card again, slide it, and press the
   Undo that's still showing. The new slide is gone, and that can't be undone.
5. **Download doesn't wait for a Size that was moved during "Finding sizes…".** Pick the 80th card,
   press End on its Size, and download at once. It's saved while the layer is still "9 petals", and
   then the screen changes to "16 petals".

### What held

- I built the rules as a native program, and flew about 287,000 of their paths again with a separate
  integrator. They were the cards and 15 threads of each at 57 other masses, and at the landmarks with
  six narrow ranges of speeds and with ten rounds of search. For 358 cards, I flew every notch and stop
  too. All closed, missed both worlds at 1× and had the right labels, and nothing panicked. The worst
  gap was 8.6e-7.
- Eight long layers, set to 15 threads, reloaded at other masses in under two seconds. Four minutes of
  "Turn by itself" with them showed no steady growth in memory.
- I also tried blocked storage, leaving the page and going Back, moving the speeds with two windows
  open, both speeds equal, a double click on Remove, and Shift+Tab under the phone's print. Titles kept
  their text when typed by an input method, or with emoji or control characters, and the files that I
  saved under odd titles had safe names.

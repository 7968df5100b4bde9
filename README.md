# Lace Around Two Worlds

This is a web page for making a luminous print out of orbits. Two worlds, Ember and Pearl, circle each
other. Seen from a viewpoint that turns with them, a tiny moon can trace petals, beans and horseshoes.
The page finds such paths, lets you combine your favorites, and saves the result as a picture.

## What's on the page

- **The dial** shares the mass between the worlds, from Sun and Jupiter to twins. Each of its 301
  settings is called a *notch*.
- **The search** launches a moon 5,600 times, within the starting speeds that you choose. It refines
  the promising launches until their paths *close*, which means that the moon comes back to its start.
  *Search further* tries as many again.
- **The gallery** has a shelf for each shape, and shows each path that was found as a *card*. A card
  has a picture, a name, and a *label* that counts the path's turns round each world.
- **The print** holds up to eight paths. Picking a card adds its path as a *layer*, which has a color
  and a row in the list of layers. The layers follow the dial as it turns, and each has an *arc* on the
  dial that shows the masses that it can be followed to.
- **A layer's threads** are the lines that it's drawn with. Every closed path is one of a *family* of
  similar ones. The layer's own path is its *bright thread*, and up to 14 of its neighbors in the
  family are drawn beside it as faint threads.
- **A layer's Size** is a slider that *slides* the layer along its family. Each of its settings is
  called a *stop*, and stop 0 is the path that it starts from. *Reset* returns the layer to the path
  that was picked.
- **World size** enlarges both worlds, from 1× to 4× in steps of a quarter. A path that an enlarged
  world would hit is left out of the print, until there's room for it again.
- **Download** saves the print, at 2400 by 3000 pixels. Your *design*, which is the title, the layers
  and the World size, is also kept in the browser.

## Making a print

You need Stet, and Node 22.15 or later. Stet's pages are experimental, and this one has only been tried
in Chromium. Run this in the project's folder:

    stet run

1. Open http://127.0.0.1:8080. A first visit has a print of four layers, with the dial at Earth & Moon.
2. Wait for the search to say "201 different shapes".
3. Pick the fourth card of Petals, which is "9 petals". It becomes a fifth layer, in mint green.
4. Move the keyboard's focus to the Size of the blue Bean, which is the third layer, and press Page Up.
   The Bean grows from 1.65 to 1.97 tall.
5. Replace the title under the print with "For Ada", and press Download.

The browser saves the print as `for-ada.png`.

## The rules

These three are about every path.

1. A path is called closed only if it returns to within **one millionth** in both position and
   velocity. A length of 1 is the distance between the worlds, and a speed of 1 is how fast they
   pass each other.
2. A path that hits either world is discarded. The print has none that would hit a world at the size
   that it's shown.
3. Each label gives the whole number of times that the path winds round each world, with ↺ for
   counterclockwise and ↻ for clockwise. Turns in opposite directions cancel.

These three are about the dial and Size. Rules 1 to 4 hold for a slid layer as for any other.

4. A layer's bright thread doesn't leap as the dial turns. From one notch to the next it keeps its
   label, and moves no more than **0.2**. Nearly every move is under 0.05.
5. A layer follows its own Size slider, and no other. Once its stops are known, it's drawn at the stop
   that its slider shows. From one stop to the next it keeps its label, its bright thread moves no more
   than **0.1**, and no other layer's paths change. If it's removed, Undo brings it back as it was
   left, and picking its card starts it afresh.
6. Trying a Size does no harm. A stop always gives exactly the same path, however it was reached.
   Sliding a layer away and back to the stop where it began leaves it as it was, at every mass, with
   any earlier slide. Both last through a reload or a turn of the dial and back, until the layer is
   slid at other masses.

These two are about World size.

7. The download shows each world at the same size, beside the lace, as the screen does.
8. Moving World size and putting it back gives exactly the print that you had.

These three are about scrolling and the layout.

9. Scrolling never changes the design. A touch that scrolls the page leaves every slider and the
   gallery as they were. A tap or a sideways drag sets a slider.
10. A card that you pick or take out stays where it is on the screen, within 2 pixels, unless the
    page can't scroll that far.
11. With a default font of 16 to 24 pixels, in any window from 390 wide, the controls under the print
    are whole and usable, and cover nothing else.

## What's proved

Searching, following the dial, sliding and weaving threads only propose launches. One function,
[`orbit.close`](site/src/rules/orbit.stet), flies each for its whole lap and checks it. Nothing else
can make an `Orbit`, and every path that's drawn is one. That includes paths read from storage.

The proofs are about the flight as the page computes it, and about calls that return. A path is
recorded as a list of points, and those are what's drawn, counted and checked for hits.

**These follow from the way that they're worked out.**

- A path is the flight of its own launch past its own worlds. Its points run from the launch to the
  finish, one whole lap later, and each comes at most 0.0401 in time after the one before.
- Its label counts how often those points cross the line through the worlds. Each count is the same on
  a world's left as on its right.
- A shelf has just the cards that were given its shape. Finding more never moves or removes a card,
  though new masses or speeds start a new gallery.
- A slider's stops depend only on the masses and its starting path, which is stop 0. At the masses
  where a layer was last slid, it has that stop's path, and its slider keeps the same start and stop.
- A layer that's slid at new masses and then back to stop 0, by any route, has the path, name and
  slide that it had before. So it has the same arc.
- At 1×, World size leaves out no thread. Above that, it leaves out just those that fail the check for
  hits below, and every thread of a layer whose bright one fails it.
- An edit that removes, restyles, slides or puts back one layer leaves the other layers as they were.
  A slide keeps the layer's color and number of threads. Putting a layer back restores those and its
  slide, but not its place in the list.

The last of these is about one edit to the design. Which edits a control makes is only tested.

**These are checked on every call.** Here the proof is that no code can get round the check.

- A path finishes within a millionth of its launch, in position and in velocity.
- No point of a path is inside a world. Each is farther from both surfaces than it is from the next
  point. For the threads of a print, that holds with the worlds at their World size.
- A layer's path closes at every notch of its arc. At the notch where it was last slid, or else where
  it was picked, it's the one that was chosen. At two neighboring notches it has the same label, and
  each point of either path is within 0.2 of a point of the other.
- Every stop of a slider closes. Two neighboring stops have the same label, and each point of either
  is within 0.1 of a point of the other.
- All the threads of a layer have the same label. All the layers of a print are for the same masses.
- Every path in a gallery is for that gallery's masses, and starts at a speed in its range.
- A design has at most eight layers. A path isn't added if it's taken for one that's there already.
  Telling which paths are the same is only tested.
- Download never paints a print that has no path in it.

**These are about the painter.** They say what it asks to have drawn, and not what reaches the canvas.
They rest on Stet's model of a page, which is experimental.

- It traces each thread of each layer that it's given, once.
- If it paints a world, it asks for the World size that those threads were checked against.
- The legend has a line for each of those layers, with that layer's own name and label.
- The caption has the design's title, and the masses that those threads were flown for.

## What's only tested

- **The computed flight is the true one.** Tests fly hundreds of found paths again with a plain model
  that shares no arithmetic with the page, and hold them to the first three rules. That's also what
  shows that no hit falls between two points, and that the crossings add up to real turns. For the
  samples and for short flights, every recorded point is compared with the model.
- **A path keeps to its own family as the dial turns,** and can be followed a long way. The proof would
  allow a hop of under 0.2, or an arc of one notch. Tests follow the samples, the paths from several
  launch spots, and eight cards that are hard to follow.
- **A slider's stops keep to one family, in order,** about 0.02 apart, with the longer paths to the
  right. Tests also check where they end, and which world is named there. The proof would allow a
  slider with one stop, or one that turns back.
- **A layer's threads are different paths.** The proof would allow copies of one.
- **The search finds paths and gives them cards.** Each shape's name, the masses and radii for each
  notch, and the wording of the labels and figures are only tested too.
- **The canvas shows the right lace.** Tests read the pixels of the print, the moons, a card and the
  downloaded file. They find each thread where the model puts it, and compare the screen with the
  download. Painted words are compared with those of other prints, and aren't read, so only the eye
  has checked that they're legible.
- **World size keeps rules 7 and 8.** Tests measure both disks on the screen and in the file, and
  compare the files from before and after World size is moved and put back. It's also only tested that
  the disks are whole in the print, how far a glow reaches, and that a moon keeps out of them. So is
  that for the *glimpse* of a card's path, which the print shows while you point at the card.
- **A layer is never removed without an offer of Undo.** It's proved that a layer is only removed by
  way of one action, but not that the action offers Undo, or that nothing replaces the whole design.
- **Each layer follows its own slider,** which is handed that layer's stops. Tests also remove a layer
  in each way while it waits for its stops, and bring it back.
- **A slide survives a reload, along with the way to undo it.** Tests open designs that earlier
  versions saved, and check the last digits of one bean's stops and threads.
- **Scrolling and the layout keep rules 9 to 11.** Tests scroll from every slider, and measure a pressed
  card in each layout. [A script](test/large_fonts.mjs) sets the browser's font, and measures the
  controls on each side of every width where the layout changes.
- **The other controls work,** as do saving, the layout on a phone, and the figures and lists.

## Choices where the brief is silent

[SPEC.md](SPEC.md) is the brief. The page makes these choices on purpose.

### The worlds and their paths

- Only the ratio of the masses shapes a path, so one dial sets both. Pearl is never the heavier.
- The worlds are equally dense, with a radius of 0.07 for the whole mass. That's far larger than
  life, so that they show.
- Every launch is at right angles to the line through the worlds, so every path mirrors itself.
- Besides the paths that hit, the page discards a shorter path that's flown twice, one that strays
  about 2.9 from the center of mass or takes over 25.5 of the worlds' years, and one that's so unstable
  that rounding decides if it closes.
- The speeds limit the search. A layer's speed may leave that range as the dial turns.

### Cards and layers

- A card shows its path beside both worlds, and gives its height. If that leaves the path small, it
  also has a close-up. It ignores World size, and draws a world no smaller than a dot.
- Two launches for the same masses are one path if their places, speeds and periods are each within a
  millionth. So a card keeps its tick when other speeds find it again.
- Removing a layer, by its button or its card, can be undone for ten seconds. If the print has filled
  up meanwhile, Undo stays on offer for the layers that don't fit. Clear doesn't ask first, and has
  the same ten seconds.
- A layer that can't be followed to the dial's masses stays in the list, and isn't drawn. Its arc
  ends where it would hit a world, stop closing, leap or be discarded as above. If no layer is left,
  Download says so, and saves nothing.
- A layer gets fewer threads than were asked for if its family runs out, and says how many fit.
- The print fits whatever is drawn, so when a layer is lost, slid or left out, or a world grows
  past the lace, the others can change size.

### Size

- A slider has at most **150 stops** on each side of its starting path. There it says that it goes no
  farther.
- Right is the side whose first stop is the longer path.
- A flower can close up into a ring, and open again with its petals turned. Those are new paths, so
  the slider goes on through the ring, unless a step lands on one that's discarded.
- Stops are worked out once the dial rests, a layer at a time, while its row says "Finding sizes…". A
  slider can be moved meanwhile, and the layer follows when its stops are known, unless the dial is
  turned first. If the layer is removed meanwhile, Undo brings back the moved slider too, so long as
  the dial is at those masses.
- Going back to stop 0 undoes a slide, and the slide before it can then be undone too. Older ones
  aren't remembered, and nor is what came before a slide that an earlier version of the page saved.
  Such a layer stays slid at stop 0, unless that's the path that was picked. Reset always goes there.

### World size

- The print multiplies each world's radius by World size. A world's glow reaches no farther beyond its
  rim than it does at 1×.
- A faint thread that would hit an enlarged world is left out, and its layer says how many fit. If the
  bright thread would, the whole layer is left out, with its moon and its line of the legend. It stays
  in the list, names the world, and can still be slid clear.
- World size says how many paths it has left out, as in "9 paths don't fit". The first print keeps
  all 42 up to 1.75×, and loses both flowers at 3.25×.
- The search, the dial's arcs and the ends of a Size slider go by the worlds at 1×. A card's path isn't
  glimpsed on a print that has no room for it.

### Touch and layout

- A finger sets a slider when it lifts, or once it has gone 8 pixels, and more across than down. One
  that lands while the page is still gliding only catches it. A finger on the dial turns it, whichever
  way it moves, and never scrolls.
- On a phone, the print shrinks to two thirds as the page is scrolled, and then stays at the top.
- With a larger default font, the page needs a wider window for two columns or three. On a phone, the
  title may then take a row of its own.

## Known limits

### Work that can be lost

- A Size that's moved during "Finding sizes…" isn't saved until its stops are known. A reload forgets
  it, and Download doesn't wait for it. Finding sizes takes about two seconds for the first print, and
  nearly twenty for eight of the longest paths.
- Undo can overwrite a newer slide. If you remove a layer, pick its card again, slide it and then press
  Undo, the new slide is gone for good.
- Undo puts a layer back at the end of the list, and so of the legend. Nothing can reorder them.
- A layer that's left slid at other masses follows the dial from its new path. So it may be lost, or
  have another shape, back at the masses where it was picked.
- The page needn't work offline, and may have to fetch a worker again. If it can't, it asks for a
  reload. Until then the print can lack a layer, and Download saves it so with no warning of its own.

### Browsers and access

- Touch has only been emulated, and hasn't been tried on a real phone.
- Download and Search further lose the keyboard's focus when they're pressed.
- In high-contrast mode, the layers' color buttons are empty boxes. With a light theme, the cards'
  paths and the dial's handle and ratio can hardly be seen.
- If the browser's graphics restart, the print and the cards go blank, though the design is kept.
  Picking a card brings back the print, and going to another shelf and back brings back the cards.

### Paths that are missed

- Lopsided paths, such as a Trojan asteroid's, aren't looked for.
- A path that skims within about 4% of a world's radius may be discarded as a hit.
- An arc also ends where 100 short steps don't find the way to the next notch, though the path may go
  on. A Size slider ends in the same way, and says that it goes no farther. It can have just one stop.
- A layer can get fewer threads where a petal's tip is about to curl into a loop, though its slider
  goes on.

### Things that can mislead

- Size can seem to run backward, since a longer path isn't always a taller one, and farther along it
  may get shorter again. The first print's gold flower gets less tall to the right.
- A flower's name can count a dented petal twice.
- A card can show its path touching Pearl, whose dot is larger than Pearl is. The path does miss.
- Nothing marks a card that the print has no room for, and picking one ticks it but draws nothing. At
  4×, that's about two cards in five.
- Enlarging the worlds can make them smaller on the screen, when a layer is left out and the print is
  framed afresh.
- The faint threads may jump as the dial turns, since rule 4 is for the bright one. They're woven
  afresh at each notch, so when a family runs out on one side, they move to the other.
- The threads of a few long, touchy paths lie so close that they're hard to tell apart.

## The code

    stet run --watch                  # serves the page, and rebuilds it as you edit
    stet prove --thorough
    stet test --thorough --scripts    # the page tests and the script need Chromium
    stet release                      # writes the site to site/dist

The program is in site/src, and site/style.css has the colors and the layout.

- rules/ has the physics, the design and most of the claims, with no page in them. The flights run as
  Wasm, in workers.
- state/ has the vars and tasks. `studio` saves the design, and `picker` adds and removes its layers.
  `tracker` follows them round the dial, `sizer` runs their Size sliders, and `weaver` turns them into
  the lace that's drawn. `finder` runs the search.
- paint/ draws on the canvases.
- views/ has the markup, and the page tests, with a file for each subject.
- testing/ has the helpers that the page tests share.

The claims' spec functions, the [plain model](site/src/rules/model.tests) and the tests' own
[figures for the print](site/src/testing/frame.tests) repeat some of the code on purpose. Don't merge
them with it, or one slip would change both.

The page uses Stet's look, icons, tabs, menus, dialog, toasts and range slider. A slider with one thumb
is the browser's own, and [one guard](site/src/views/touch.stet) keeps a scroll from moving any of them.
It leaves these parts:

- extra/sortable, since the layers add up as light does, and their order doesn't change the lace.
- extra/zoomable, since the print frames itself, and zooming would only enlarge the canvas's pixels.
- extra/undo, since the design is shared between tabs, and going back to a whole earlier copy would
  erase another tab's work. Removing a layer has an Undo of its own.

# Lace Around Two Worlds

Two worlds, Ember and Pearl, circle each other. From a viewpoint that turns with them, a tiny moon
can trace petals, beans and horseshoes. This page finds such paths, and layers them into a print.

- **Turn the dial** to share the mass between the worlds, from Sun and Jupiter to twins. The print
  follows. Each layer's arc on the dial shows the masses that its path can be followed to.
- **Choose the starting speeds.** The page tries 5,600 launches, refines the promising ones, and
  shelves those that close by their shapes. *Search further* tries as many again.
- **Pick up to eight cards.** Give each layer a color, and up to 15 threads, which are neighboring
  closed paths of the same family.
- **Slide a layer's Size** to move it along its family. *Reset* returns it to the path that was
  picked.
- **Enlarge the worlds** with *World size*, from 1× to 4× in steps of a quarter. A path that an
  enlarged world would hit is left out of the print, until there's room for it again.
- **Download** the print, at 2400 by 3000 pixels. The design is also kept in the browser.

It's written in Stet, whose pages are experimental. It has only been tried in Chromium.

    stet run --watch                  # serves it at http://127.0.0.1:8080 (needs Node 22.15)
    stet prove --thorough
    stet test --thorough --scripts    # the page tests and the script need Chromium
    stet release                      # writes the site to site/dist

## The rules

1. A path is called closed only if it returns to within **one millionth** in both position and
   velocity. A length of 1 is the distance between the worlds, and a speed of 1 is how fast they
   pass each other.
2. A path that hits either world is discarded. The print has none that would hit a world at the size
   that it's shown.
3. Each label gives the whole number of times that the path winds round each world, with ↺ for
   counterclockwise and ↻ for clockwise. Turns in opposite directions cancel.
4. A layer's bright thread doesn't leap as the dial turns. From one notch to the next it keeps its
   label, and moves no more than **0.2**. Nearly every move is under 0.05.
5. From one stop of its Size slider to the next, a layer keeps its label, and its bright thread moves
   no more than **0.1**. No other layer's paths change.
6. Until a layer is slid at other masses, a stop always gives exactly the same path, however it was
   reached, even after a reload or a turn of the dial and back.
7. The download shows each world at the same size, beside the lace, as the screen does.
8. Moving World size and putting it back gives exactly the print that she had.
9. Scrolling never changes her design. A touch that scrolls the page leaves every slider and the
   gallery as they were. A tap or a sideways drag sets a slider.
10. Sliding a layer away and back to the stop where it began leaves it as it was, at every mass, with
    any earlier slide. That lasts through a reload or a turn of the dial, until she slides it at yet
    other masses.
11. Once its stops are known, a layer is drawn at the stop that its slider shows, and no other layer's
    slider moves it. Undo brings a layer back as she left it, and picking its card starts it afresh.
12. With a default font of 16 to 24 pixels, in any window from 390 wide, the controls under the print
    are whole and usable, and cover nothing else.
13. A card that she picks or takes out stays where it is on the screen, within 2 pixels, unless the
    page can't scroll that far.

The first four hold for a slid layer as for any other.

Searching, following the dial, sliding and weaving threads only propose launches. One function,
[`orbit.close`](site/src/rules/orbit.stet), flies each for its whole lap and checks it. Nothing else
can make an `Orbit`, and every path that's drawn is one. That includes paths read from storage.

### What's proved

These are about the flight as the page computes it, and about calls that return. A *notch* is one
setting of the dial, and a *stop* is one setting of a Size slider. A path is recorded as a list of
points, and those are what's drawn, counted and checked for hits.

**By the way that they're worked out:**

- A path is the flight of its own launch past its own worlds. Its points run from the launch to the
  finish, one whole lap later, and each comes at most 0.0401 in time after the one before.
- Its label counts how often those points cross the line through the worlds. Each count is the same on
  a world's left as on its right.
- A shelf has just the cards that were given its shape. Finding more never moves or removes a card,
  though new masses or speeds start a new gallery.
- A slider's stops depend only on the masses and its starting path, which is stop 0. At the masses
  where a layer was last slid, it has that stop's path, and its slider keeps the same start and stop.
- A layer that's slid at new masses and then back to stop 0, by any route, has the path, name and
  slide that it had before. So it has the same arc.
- At 1×, World size leaves out no thread. Above that, it leaves out just those that fail the check for
  hits below, and every thread of a layer whose bright one fails it.
- An edit that removes, restyles, slides or puts back one layer leaves the other layers as they were.
  A slide keeps the layer's color and number of threads. Putting a layer back restores those and its
  slide, but not its place in the list.

The last of these is about one edit to the design. Which edits a control makes is only tested.

**By a check on every call.** Here the proof is that no code can get round the check.

- A path finishes within a millionth of its launch, in position and in velocity.
- No point of a path is inside a world. Each is farther from both surfaces than it is from the next
  point. For the threads of a print, that holds with the worlds at their World size.
- A layer's path closes at every notch of its arc. At the notch where it was last slid, or else where
  it was picked, it's the one that was chosen. At two neighboring notches it has the same label, and
  each point of either path is within 0.2 of a point of the other.
- Every stop of a slider closes. Two neighboring stops have the same label, and each point of either
  is within 0.1 of a point of the other.
- All the threads of a layer have the same label. All the layers of a print are for the same masses.
- Every path in a gallery is for that gallery's masses, and starts at a speed in its range.
- A design has at most eight layers. A path isn't added if it's taken for one that's there already.
  Telling which paths are the same is only tested.
- Download never paints a print that has no path in it.

**About the painter.** These say what it asks to have drawn, and not what reaches the canvas. They
rest on Stet's model of a page, which is experimental.

- It traces each thread of each layer that it's given, once.
- If it paints a world, it asks for the World size that those threads were checked against.
- The legend has a line for each of those layers, with that layer's own name and label.
- The caption has the design's title, and the masses that those threads were flown for.

### What's only tested

- **That the computed flight is the true one.** Tests fly hundreds of found paths again with a plain
  model that shares no arithmetic with the page, and hold them to the first three rules. That's also
  what shows that no hit falls between two points, and that the crossings add up to real turns. For
  the samples and for short flights, every recorded point is compared with the model.
- **That a path keeps to its own family as the dial turns,** and can be followed a long way. The
  proof would allow a hop of under 0.2, or an arc of one notch. Tests follow the samples, the paths
  from several launch spots, and eight cards that are hard to follow.
- **That a slider's stops keep to one family, in order,** about 0.02 apart, with the longer paths to
  the right. So is where they end, and which world is named there. The proof would allow a slider
  with one stop, or one that turns back.
- **That a layer's threads are different paths.** The proof would allow copies of one. The threads of
  a few long, touchy paths lie so close that they're hard to tell apart.
- That the search finds anything and gives it a card, each shape's name, the masses and radii for each
  notch, and the wording of the labels and figures.
- **What reaches the canvas, and that the page hands the painter the right lace.** Tests read the
  pixels of the print, the moons, a card and the downloaded file. They find each thread where the
  model puts it, and compare the screen with the download. Painted words are compared with those of
  other prints, and aren't read, so only the eye has checked that they're legible.
- **Rules 7 and 8.** Tests measure both disks on the screen and in the file, and compare the files
  from before and after World size is moved and put back. It's also only tested that the disks are
  whole in the print, how far a glow reaches, and that a moon or a glimpse keeps out of them.
- **That a layer is never removed without an offer of Undo.** It's proved that the code for removing
  one has a single caller, but not that it offers Undo, or that nothing replaces the whole design.
- That each slider is handed its own layer's stops, and that a slide survives a reload, along with
  the way to undo it.
- **Rules 9, 11, 12 and 13.** Tests scroll from every slider, remove a waiting layer in each way, and
  measure a pressed card in each layout. Touch is emulated, and hasn't been tried on a real phone.
  [A script](test/large_fonts.mjs) sets the browser's font, and measures the controls on each side of
  every width where the layout changes.
- The controls, saving, the layout on a phone, and the figures and lists that are shown.

## Choices where the brief is silent

- Only the ratio of the masses shapes a path, so one dial sets both. Pearl is never the heavier.
- The worlds are equally dense, with a radius of 0.07 for the whole mass. That's far larger than
  life, so that they show. The print multiplies that by World size. A card doesn't, and draws them
  no smaller than a dot. A path that skims within about 4% of a radius may be discarded too.
- Rule 2 holds for enlarged worlds too. A faint thread that would hit one is left out, and its layer
  says how many fit. If the bright thread would, the whole layer is left out, with its moon and its
  line of the legend. It stays in the list, names the world, and can still be slid clear.
- The search, the dial's arcs and the ends of a Size slider go by the worlds at 1×. So a card can be
  picked that the print has no room for. Such a card's path isn't glimpsed on the print.
- World size says how many paths it has left out, as in "9 paths don't fit". The first print keeps
  all 42 up to 1.75×, and loses both flowers at 3.25×.
- A world's glow reaches no farther beyond its rim than it does at 1×.
- Every launch is at right angles to the line through the worlds, so every path mirrors itself.
  Lopsided ones, such as a Trojan asteroid's, aren't looked for.
- Also discarded are a shorter path that's flown twice, one that strays about 2.9 from the center of
  mass or takes over 25.5 of the worlds' years, and one that's so unstable that rounding decides if
  it closes.
- The speeds limit the search. A layer's speed may leave that range as the dial turns.
- A layer that can't be followed to the dial's masses stays in the list, and isn't drawn. Its arc
  ends where it would hit a world, stop closing, leap or be discarded as above. It also ends where
  100 short steps don't find the way to the next notch, though the path may go on. If no layer is left,
  Download says so, and saves nothing.
- A layer gets fewer threads than were asked for if its family runs out, and says how many fit. That
  can also happen where a petal's tip is about to curl into a loop, though the slider goes on.
- A slider has at most **150 stops** on each side of its starting path. It also ends where 100 short
  steps don't find the next stop. At either, it says that it goes no farther.
- Right is the side whose first stop is the longer path. A longer path isn't always a taller one, and
  farther along it may get shorter again.
- A flower can close up into a ring, and open again with its petals turned. Those are new paths, so
  the slider goes on through the ring, unless a step lands on one that's discarded.
- Stops are worked out once the dial rests, a layer at a time. That takes about two seconds for the
  first print, and nearly twenty for eight of the longest paths. A slider can be moved meanwhile, and
  the layer follows when its stops are known, unless the dial is turned first. If it's removed
  meanwhile, Undo brings back the moved slider too, so long as the dial is at those masses.
- Going back to stop 0 undoes a slide, and the slide before it can then be undone too. Older ones
  aren't remembered, and nor is what came before a slide that an earlier version of the page saved.
  Such a layer stays slid at stop 0, unless that's the path that was picked. Reset always goes there.
- A card shows its path beside both worlds, and gives its height. If that leaves the path small, it
  also has a close-up.
- A finger sets a slider when it lifts, or once it has gone 8 pixels, and more across than down. One
  that lands while the page is still gliding only catches it. A finger on the dial turns it, whichever
  way it moves, and never scrolls.
- With a larger default font, the page needs a wider window for two columns or three. On a phone, the
  title may then take a row of its own.
- On a phone, the print shrinks to two thirds as the page is scrolled, and then stays at the top.
- Two launches for the same masses are one path if their places, speeds and periods are each within a
  millionth. So a card keeps its tick when other speeds find it again.
- Removing a layer, by its button or its card, can be undone for ten seconds. If the print has filled
  up meanwhile, Undo stays on offer for the layers that don't fit. Clear doesn't ask first, and has
  the same ten seconds.
- The faint threads may jump as the dial turns, since rule 4 is for the bright one. They're woven
  afresh at each notch, so when a family runs out on one side, they move to the other.
- The print fits whatever is drawn, so when a layer is lost, slid or left out, or a world grows
  past the lace, the others can change size.
- The page needn't work offline. It may have to fetch a worker again. If it can't, it asks for a
  reload, and until then the print and the download can lack a layer.

## The code

In site/src, rules/ has the physics and most of the claims, with no page in them. state/ has the
vars and tasks, paint/ draws on the canvases, and views/ has the markup. The flights run as Wasm, in
workers.

It uses Stet's look, icons, tabs, menus, dialog, toasts and range slider. A slider with one thumb is
the browser's own, and [one guard](site/src/views/touch.stet) keeps a scroll from moving any of them.
It leaves these parts:

- extra/sortable, since the layers add up as light does, and their order doesn't change the lace.
- extra/zoomable, since the print frames itself, and zooming would only enlarge the canvas's pixels.
- extra/undo, since the design is shared between tabs, and going back to a whole earlier copy would
  erase another tab's work. Removing a layer has an Undo of its own.

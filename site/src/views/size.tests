import test_tabs { BrowserTab, css, open_tab, wait }
import ../rules/design { Design }
import ../testing/controls { arcs, card, dial_notch, download_file, path_count, press, text_of, turn_to }
import ../testing/designs { design_of, enlarged }
import ../testing/rows { blue, figures, gold, height_of, part, picked, pink, remove_button, size_remark, size_slider, summary, violet }
import ../testing/visit { open_page, saved_design, store_design }

with test_tabs

test "each end of a slider says why it's there, and the other layers stay as they were" {
  set_time_limit(240s)
  tab = open_page(Design.starter(), until: :sized)
  others = [gold, violet, pink].map(row => figures(tab, row))
  expect height_of(tab, blue) == 1.65 and size_remark(tab, blue) == ""
  press(tab, size_slider(blue), "end")
  expect height_of(tab, blue) > 3.0 and size_remark(tab, blue) == "It would hit Ember"
  press(tab, size_slider(blue), "home")
  expect height_of(tab, blue) < 0.15 and size_remark(tab, blue) == "It would hit Pearl"
  expect text_of(tab, part(blue, "b")) == "Ring"
    and text_of(tab, part(blue, ".title small")) == "Ember 0 · Pearl 1↻"
  expect tab.attribute("Size of Ring", "aria-valuetext") == "0.05 tall. It would hit Pearl"
  expect (saved_design(tab).layers[2].ink, saved_design(tab).layers[2].threads) == (:sky, 13)
  expect [gold, violet, pink].map(row => figures(tab, row)) == others

  expect height_of(tab, pink) == 1.59
  press(tab, size_slider(pink), "home")
  expect height_of(tab, pink) < 0.15 and size_remark(tab, pink) == "It goes no farther"

  // A key that's pressed at an end isn't counted.
  press(tab, size_slider(pink), "left")
  press(tab, size_slider(pink), "right")
  expect size_remark(tab, pink) == ""
}

test "a stop gives the same path after a reload and a turn of the dial" {
  set_time_limit(240s)
  tab = open_page(Design.starter(), until: :sized)
  at_first = figures(tab, blue)
  press(tab, size_slider(blue), "right", times: 5)
  slid = figures(tab, blue)
  expect slid != at_first and height_of(tab, blue) > 1.75
  tab.reload()
  turn_to(tab, "Twins")
  turn_to(tab, "Earth & Moon")
  expect figures(tab, blue) == slid and tab.value(size_slider(blue)) == "5"
  press(tab, size_slider(blue), "left", times: 5)
  expect figures(tab, blue) == at_first and at_first[0] == "1.091"
  expect text_of(tab, part(blue, ".count")) == "13 threads"
    and saved_design(tab) == Design.starter()
}

test "a slid layer that's lost has no slider, but keeps its new name and its Reset" {
  set_time_limit(240s)
  tab = open_page(Design.starter(), until: :sized)
  expect height_of(tab, gold) == 1.14
  press(tab, size_slider(gold), "home")
  press(tab, size_slider(violet), "end")
  expect height_of(tab, gold) > 1.33 and size_remark(tab, gold) == "It would hit Ember"
  turn_to(tab, "Twins")
  expect tab.has_text(part(gold, ".more"), "Lost at these masses")
    and tab.count(size_slider(gold)) == 0
  expect tab.texts(css(".resting b")) == ["4 petals", "Knot"]
  tab.click("Reset 4 petals")
  wait(1s)
  expect tab.count(size_slider(gold)) == 1 and path_count(tab) == 31
}

test "a layer that's slid at other masses is as she left it when she comes back" {
  set_time_limit(240s)
  tab = open_page(Design.starter(), until: :sized)
  turn_to(tab, "Twins")
  expect tab.name_of(css("#print")).ends_with("equal twins")
  expect text_of(tab, part(blue, "b")) == "Ring" and height_of(tab, blue) == 0.81
  press(tab, size_slider(blue), "home")
  expect height_of(tab, blue) < 0.25 and size_remark(tab, blue) == "It would hit Pearl"
  press(tab, size_slider(blue), "end")
  expect height_of(tab, blue) > 3.5 and size_remark(tab, blue) == "It would hit Ember"

  tab.type(size_slider(blue), "30")
  wait(100ms)
  left = (figures(tab, blue), tab.stored(:local, "design"))
  expect height_of(tab, blue).is_near(2.0, 0.021)
  turn_to(tab, "Earth & Moon")
  expect height_of(tab, blue) > 2.0 and tab.value(size_slider(blue)) == "0"
  turn_to(tab, "Twins")
  expect (figures(tab, blue), tab.stored(:local, "design")) == left
  expect tab.value(size_slider(blue)) == "30"
}

test "the print follows a drag, by a pointer or by a finger" {
  set_time_limit(120s)
  tab = open_page(design_of([:bean]), until: :sized)
  box = tab.bounding_box(size_slider(1))
  (start, y) = (0.43 * box.width, box.height / 2.0)
  is_finger = each(false, true)
  if is_finger {
    tab.finger_down(size_slider(1), start, y)
  } else {
    tab.point_at(size_slider(1), start, y)
    tab.pointer_down()
  }

  var heights: List<F64> = [1.65]
  for along in [0.6, 0.8, 1.0] {
    x = along * box.width
    if is_finger {
      tab.finger_move(size_slider(1), x, y)
    } else {
      tab.point_at(size_slider(1), x, y)
    }

    wait(100ms)
    expect height_of(tab, 1) > heights[heights.size - 1] + 0.2
      and tab.bounding_box(size_slider(1)) == box
    heights.push(height_of(tab, 1))
  }

  expect size_remark(tab, 1) == "It would hit Ember"
}

test "a slider that's moved while its stops are worked out takes effect when they are" {
  set_time_limit(120s)
  tab = open_page(design_of([:bean]))
  expect size_remark(tab, 1) == "Finding sizes…"
  tab.press_in(size_slider(1), "end")
  expect height_of(tab, 1) == 1.65
  wait(1s)
  expect height_of(tab, 1) > 3.0 and tab.value(size_slider(1)) == "59"

  // It's forgotten if the dial is turned first.
  tab.click("Reset Bean")
  tab.click("Twins")
  wait(50ms)
  tab.press_in(size_slider(1), "end")
  turn_to(tab, "Pluto & Charon")
  turn_to(tab, "Twins")
  expect saved_design(tab) == design_of([:bean]) and height_of(tab, 1) == 0.81
}

test "moving a slider stops the dial from turning by itself, and slides from there" {
  set_time_limit(120s)
  tab = open_page(design_of([:bean]), until: :sized)
  tab.click("Turn by itself")
  wait(300ms)
  expect size_remark(tab, 1) == "Finding sizes…"
  if each(false, true) {
    tab.type(size_slider(1), "2")
  } else {
    press(tab, size_slider(1), "right", times: 2)
  }

  notch = dial_notch(tab)
  wait(1s)
  expect tab.is_visible("Turn by itself") and dial_notch(tab) == notch
  setting = saved_design(tab).layers[0].slide?.setting else panic("it was slid")
  expect notch != "100" and "{setting.start.notch}" == notch and setting.stop == 2
}

test "two layers that are slid onto one path both stay" {
  set_time_limit(120s)
  tab = open_page(design_of([:bean]), until: :sized)
  press(tab, size_slider(1), "right")
  var design = saved_design(tab)
  first = copy design.layers[0]
  expect design.add(Layer { ..first, origin: first.path(), ink: :mint, slide: none })
  store_design(tab, design)
  tab.reload()
  wait(1s)
  expect path_count(tab) == 2 and figures(tab, 1) == figures(tab, 2)
  tab.click(remove_button(2))
  expect saved_design(tab).layers == [first]
}

test "two tabs that slide at the same time keep each other's work" {
  set_time_limit(120s)
  tab = open_page(design_of([:bean, :ring]))
  other = open_tab("/")
  wait(100ms)
  tab.press_in(size_slider(1), "right")
  other.press_in(size_slider(2), "left")
  wait(1s)
  other.press_in(size_slider(1), "right")
  wait(100ms)
  for it in [tab, other] {
    expect [1, 2].map(row => it.value(size_slider(row))) == ["2", "-1"]
  }
}

test "a layer says how many threads miss an enlarged world, or which world its bright one would hit" {
  set_time_limit(120s)
  tab = open_page(enlarged(Design.starter(), 12))
  expect tab.texts(css(".layer .more")) == ["5 of 9 fit", "6 of 11 fit", "13 threads", "9 threads"]
  expect path_count(tab) == 33 and tab.count(css(".resting")) == 0

  store_design(tab, enlarged(Design.starter(), 16))
  wait(100ms)
  hit = "At 4× it would hit Ember."
  expect tab.texts(css(".layer .more")) == [hit, hit, "13 threads", "9 threads"]
  expect path_count(tab) == 22 and tab.texts(css(".resting b")) == ["4 petals", "4 petals"]
}

test "a layer that's slid into an enlarged world keeps its slider, and can be slid clear" {
  set_time_limit(120s)
  tab = open_page(enlarged(design_of([:bean]), 16), until: :sized)
  box = tab.bounding_box(size_slider(1))
  press(tab, size_slider(1), "home")
  expect text_of(tab, part(1, ".more")) == "At 4× it would hit Pearl." and path_count(tab) == 0
  expect tab.is_focused(size_slider(1)) and tab.bounding_box(size_slider(1)) == box
  press(tab, size_slider(1), "right", times: 5)
  expect text_of(tab, part(1, ".more")) == "1 thread" and path_count(tab) == 1
}

test "trying a Size at other masses and putting it back gives the print that she had" {
  set_time_limit(240s)
  tab = open_page(Design.starter(), until: :sized)
  before = (download_file(tab).body, arcs(tab))
  turn_to(tab, "Twins")
  expect height_of(tab, gold) == 0.83
  press(tab, size_slider(gold), "right")
  expect height_of(tab, gold) == 0.85 and tab.count(css(".reset")) == 1
  if each(false, true) {
    tab.reload()
    wait(1s)
  }

  press(tab, size_slider(gold), "left")
  expect height_of(tab, gold) == 0.83 and tab.count(css(".reset")) == 0
  turn_to(tab, "Earth & Moon")
  expect summary(tab, gold) == "4 petals, 1.14 tall"
  is_same = (download_file(tab).body, arcs(tab)) == before
  expect is_same
}

test "a flower that's slid away and back at other masses doesn't come back as a ring" {
  set_time_limit(240s)
  tab = open_page(until: :searched)
  tab.click(card(34))
  turn_to(tab, "Pluto & Charon")
  for key in ["right", "left"] { press(tab, size_slider(picked), key) }
  turn_to(tab, "Earth & Moon")
  expect summary(tab, picked) == "8 petals, 1.46 tall"
}

test "undoing a slide at other masses keeps the slide before it, which can be undone in turn" {
  set_time_limit(240s)
  tab = open_page(Design.starter(), until: :sized)
  press(tab, size_slider(blue), "right", times: 5)
  turn_to(tab, "Twins")
  for key in ["right", "left"] { press(tab, size_slider(blue), key) }
  turn_to(tab, "Earth & Moon")
  expect summary(tab, blue) == "Bean, 1.81 tall, Reset"
  press(tab, size_slider(blue), "left", times: 5)
  expect summary(tab, blue) == "Bean, 1.65 tall"
}

test "wherever a layer has been slid, a slide away and back leaves it as it was, and in her hand" {
  set_time_limit(240s)
  tab = open_page(design_of([:bean]), until: :sized)
  for landmark in ["Pluto & Charon", "Twins", "Earth & Moon"] {
    turn_to(tab, landmark)
    before = (tab.texts(css(".layer")), figures(tab, 1), arcs(tab))
    press(tab, size_slider(1), "right")
    tab.reload()
    wait(1s)

    // The second press passes through the stop where it began.
    tab.focus(size_slider(1))
    always(
      () => tab.is_focused(size_slider(1)) and path_count(tab) == 1,
      () => {
        for key in ["left", "left", "right"] {
          tab.press(key)
          wait(100ms)
        }
      },
    )

    expect (tab.texts(css(".layer")), figures(tab, 1), arcs(tab)) == before
    press(tab, size_slider(1), "right", times: 2)
  }
}

fn is_at_right_end(tab: BrowserTab, row: Int) -> Bool {
  tab.attribute(size_slider(row), "max") == tab.value(size_slider(row))
}

test "a layer that's removed while it waits for its stops follows its slider after Undo, and not its card" {
  set_time_limit(240s)
  tab = open_page(until: :searched)
  tab.click(card(80))

  // A test's workers are too quick for her to act after a pick, but this layer's turn comes last.
  tab.reload()
  wait(150ms)
  while tab.count(css(".size.busy")) > 1 { wait(1ms) }
  expect summary(tab, picked) == "9 petals, 2.37 tall"
    and size_remark(tab, picked) == "Finding sizes…"
  tab.press_in(size_slider(picked), "end")
  tab.click(remove_button(picked))
  wait(6s)
  is_undone = each(true, false)
  tab.click(if is_undone { "Undo" } else { card(80) })
  wait(1s)
  others = [gold, violet, pink, picked]
  before = others.map(row => (summary(tab, row), tab.value(size_slider(row))))
  if is_undone {
    expect summary(tab, picked) == "16 petals, 3.31 tall, Reset" and is_at_right_end(tab, picked)
  } else {
    expect summary(tab, picked) == "9 petals, 2.37 tall" and tab.value(size_slider(picked)) == "0"
  }

  press(tab, size_slider(blue), "right")
  expect height_of(tab, blue) == 1.68
  expect others.map(row => (summary(tab, row), tab.value(size_slider(row)))) == before
}

type Leaving = button | clear | other_tab
type Returning = undo | pick | pick_and_undo

// The bean is the last layer. It's picked in another tab, which needs no search.
fn leave_and_return(tab: BrowserTab, leaving: Leaving, pause: Duration, returning: Returning) {
  match leaving {
    :button => tab.click("Remove Bean")
    :clear => tab.click("Clear")
    :other_tab => store_design(tab, design_of([:ring]))
  }

  wait(pause)
  if returning != :undo { store_design(tab, design_of([:ring, :bean])) }

  if returning == :pick_and_undo {
    wait(20ms)
    tab.type(size_slider(2), "-3")
  }

  if returning != :pick { tab.click("Undo") }
}

test "however a layer leaves and returns, it's drawn at its slider's stop, and no other slider moves it" {
  set_time_limit(240s)
  leaving = each(Leaving.button, Leaving.clear, Leaving.other_tab)
  tab = open_page(design_of([]))
  for returning in Returning.all {
    if leaving == :other_tab and returning != :pick { continue }

    // Work on the stops begins at 200 ms. So the bean's are yet to come, on their way, or known.
    for (moment, pause) in [(100ms, 0ms), (100ms, 1s), (215ms, 1s), (1s, 1s)] {
      store_design(tab, design_of([:ring, :bean]), is_heard: false)
      tab.reload()
      wait(moment)
      tab.type(size_slider(2), "5")
      leave_and_return(tab, leaving, pause, returning)
      wait(1s)
      expected = if returning == :pick { ("0", 1.65) } else { ("5", 1.81) }
      expect (tab.value(size_slider(2)), height_of(tab, 2)) == expected
      press(tab, size_slider(1), "right")
      expect (tab.value(size_slider(2)), height_of(tab, 2)) == expected
    }
  }
}

test "Undo brings back a stop that a layer was waiting for only at the masses where she chose it" {
  set_time_limit(120s)
  tab = open_page(design_of([:bean]))
  tab.type(size_slider(1), "5")
  tab.click("Remove Bean")
  turn_to(tab, "Twins")
  is_turned_back = each(false, true)
  if is_turned_back { turn_to(tab, "Earth & Moon") }
  tab.click("Undo")
  wait(1s)
  expect (tab.value(size_slider(1)), height_of(tab, 1))
    == if is_turned_back { ("5", 1.81) } else { ("0", 0.81) }
}

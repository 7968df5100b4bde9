// Moving a layer along its family. See also size_back.tests and size_waiting.tests.
import test_tabs { css, open_tab, wait }
import ../rules/starter { starter_design }
import ../testing/controls { path_count, press, text_of, turn_to }
import ../testing/designs { design_of }
import ../testing/rows {
  blue, figures, gold, height_of, part, pink, remove_button, size_remark, size_slider, summary,
  violet,
}
import ../testing/visit { open_page, saved_design, saved_text, store_design }

with test_tabs

test "each end of a slider says why it's there, and the other layers stay as they were" {
  set_time_limit(240s)
  tab = open_page(starter_design(), until: :sized)
  others = [gold, violet, pink].map(row => figures(tab, row))
  expect height_of(tab, blue) == 1.65 and size_remark(tab, blue) == ""
  press(tab, size_slider(blue), "end")
  expect height_of(tab, blue) > 3.0 and size_remark(tab, blue) == "It would hit Ember"
  press(tab, size_slider(blue), "home")
  expect height_of(tab, blue) < 0.15 and size_remark(tab, blue) == "It would hit Pearl"
  expect text_of(tab, part(blue, "b")) == "Ring"
    and text_of(tab, part(blue, ".title small")) == "Ember 0 · Pearl 1↻"
  expect tab.attribute("Size of Ring", "aria-valuetext") == "0.05 tall. It would hit Pearl"
  expect (saved_design(tab).layers[2].ink, saved_design(tab).layers[2].threads) == (:sky, 13)
  expect [gold, violet, pink].map(row => figures(tab, row)) == others

  expect height_of(tab, pink) == 1.59
  press(tab, size_slider(pink), "home")
  expect height_of(tab, pink) < 0.15 and size_remark(tab, pink) == "It goes no farther"

  // A key that's pressed at an end isn't counted.
  press(tab, size_slider(pink), "left")
  press(tab, size_slider(pink), "right")
  expect size_remark(tab, pink) == ""
}

test "Page Up and Page Down move a slider by ten stops" {
  set_time_limit(240s)
  tab = open_page(until: :searched)
  for (key, times, stop, shown) in [
    ("pageup", 1, "10", "Bean, 1.97 tall, Reset"),
    ("pagedown", 2, "-10", "Bean, 1.30 tall, Reset"),
    ("pageup", 1, "0", "Bean, 1.65 tall"),
  ] {
    press(tab, size_slider(blue), key, times: times)
    expect tab.value(size_slider(blue)) == stop and summary(tab, blue) == shown
  }
}

test "a stop gives the same path after a reload and a turn of the dial" {
  set_time_limit(240s)
  tab = open_page(starter_design(), until: :sized)
  at_first = figures(tab, blue)
  press(tab, size_slider(blue), "right", times: 5)
  slid = figures(tab, blue)
  expect slid != at_first and height_of(tab, blue) > 1.75
  tab.reload()
  turn_to(tab, "Twins")
  turn_to(tab, "Earth & Moon")
  expect figures(tab, blue) == slid and tab.value(size_slider(blue)) == "5"
  press(tab, size_slider(blue), "left", times: 5)
  expect figures(tab, blue) == at_first and at_first[0] == "1.091"
  expect text_of(tab, part(blue, ".count")) == "13 threads"
    and saved_design(tab) == starter_design()
}

test "a slid layer that's lost has no slider, but keeps its new name and its Reset" {
  set_time_limit(240s)
  tab = open_page(starter_design(), until: :sized)
  expect height_of(tab, gold) == 1.14
  press(tab, size_slider(gold), "home")
  press(tab, size_slider(violet), "end")
  expect height_of(tab, gold) > 1.33 and size_remark(tab, gold) == "It would hit Ember"
  turn_to(tab, "Twins")
  expect tab.has_text(part(gold, ".more"), "Lost at these masses")
    and tab.count(size_slider(gold)) == 0
  expect tab.texts(css(".resting b")) == ["4 petals", "Knot"]
  tab.click("Reset 4 petals")
  wait(1s)
  expect tab.count(size_slider(gold)) == 1 and path_count(tab) == 31
}

test "a layer that's slid at other masses is as she left it when she comes back" {
  set_time_limit(240s)
  tab = open_page(starter_design(), until: :sized)
  turn_to(tab, "Twins")
  expect tab.name_of(css("#print")).ends_with("equal twins")
  expect text_of(tab, part(blue, "b")) == "Ring" and height_of(tab, blue) == 0.81
  press(tab, size_slider(blue), "home")
  expect height_of(tab, blue) < 0.25 and size_remark(tab, blue) == "It would hit Pearl"
  press(tab, size_slider(blue), "end")
  expect height_of(tab, blue) > 3.5 and size_remark(tab, blue) == "It would hit Ember"

  tab.type(size_slider(blue), "30")
  wait(100ms)
  left = (figures(tab, blue), saved_text(tab))
  expect height_of(tab, blue).is_near(2.0, 0.021)
  turn_to(tab, "Earth & Moon")
  expect height_of(tab, blue) > 2.0 and tab.value(size_slider(blue)) == "0"
  turn_to(tab, "Twins")
  expect (figures(tab, blue), saved_text(tab)) == left
  expect tab.value(size_slider(blue)) == "30"
}

test "the print follows a drag, by a pointer or by a finger" {
  set_time_limit(120s)
  tab = open_page(design_of([:bean]), until: :sized)
  box = tab.bounding_box(size_slider(1))
  (start, y) = (0.43 * box.width, box.height / 2.0)
  is_finger = each(false, true)
  if is_finger {
    tab.finger_down(size_slider(1), start, y)
  } else {
    tab.point_at(size_slider(1), start, y)
    tab.pointer_down()
  }

  var heights: List<F64> = [1.65]
  for along in [0.6, 0.8, 1.0] {
    x = along * box.width
    if is_finger {
      tab.finger_move(size_slider(1), x, y)
    } else {
      tab.point_at(size_slider(1), x, y)
    }

    wait(100ms)
    expect height_of(tab, 1) > heights[heights.size - 1] + 0.2
      and tab.bounding_box(size_slider(1)) == box
    heights.push(height_of(tab, 1))
  }

  expect size_remark(tab, 1) == "It would hit Ember"
}

test "two layers that are slid onto one path both stay" {
  set_time_limit(120s)
  tab = open_page(design_of([:bean]), until: :sized)
  press(tab, size_slider(1), "right")
  var design = saved_design(tab)
  first = copy design.layers[0]
  expect design.add(Layer { ..first, origin: first.path(), ink: :mint, slide: none })
  store_design(tab, design)
  tab.reload()
  wait(1s)
  expect path_count(tab) == 2 and figures(tab, 1) == figures(tab, 2)
  tab.click(remove_button(2))
  expect saved_design(tab).layers == [first]
}

test "two tabs that slide at the same time keep each other's work" {
  set_time_limit(120s)
  tab = open_page(design_of([:bean, :ring]))
  other = open_tab("/")
  wait(100ms)
  tab.press_in(size_slider(1), "right")
  other.press_in(size_slider(2), "left")
  wait(1s)
  other.press_in(size_slider(1), "right")
  wait(100ms)
  for it in [tab, other] {
    expect [1, 2].map(row => it.value(size_slider(row))) == ["2", "-1"]
  }
}

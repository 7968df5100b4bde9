import test_tabs { BrowserTab, css, open_tab, wait }
import ../testing/controls { dial, dial_notch, scroll_to }
import ../testing/designs { design_of }
import ../testing/visit { open_page, phone, saved_text }

with test_tabs

fn readout(tab: BrowserTab) -> List<Text> { tab.texts(css("[role=slider] text")) }

test "a landmark sets the masses, and the print follows it there and back" {
  set_time_limit(120s)
  tab = open_tab("/")
  wait(100ms)
  at_first = tab.name_of(css("#print"))
  tab.click("Pluto & Charon")
  wait(100ms)
  expect readout(tab) == ["8.22 : 1", "Ember 89.1%", "Pearl 10.9%"]

  // The violet flower, with its 11 threads, can't be followed this far.
  expect tab.name_of(css("#print"))
    == "A print of 31 closed paths. Ember 89.1% · Pearl 10.9% · like Pluto & Charon"
  tab.click("Earth & Moon")
  wait(100ms)
  expect tab.name_of(css("#print")) == at_first
}

test "the keys turn the dial, and stop at its ends" {
  set_time_limit(120s)
  tab = open_tab("/")
  for (key, expected) in [
    ("right", "101"), ("pagedown", "81"), ("home", "0"), ("left", "0"), ("end", "300"),
    ("up", "300"),
  ] {
    tab.press_in(dial, key)
    expect dial_notch(tab) == expected
  }

  tab.reload()
  expect readout(tab) == ["1.00 : 1", "Ember 50.0%", "Pearl 50.0%"]
}

test "the dial follows a drag, and only a drag" {
  set_time_limit(120s)
  tab = open_tab("/")
  tab.point_at(dial, 150.0, 14.0)
  expect dial_notch(tab) == "100"
  tab.pointer_down()
  expect dial_notch(tab) == "150"
  tab.point_at(dial, 250.0, 46.0)
  expect dial_notch(tab) == "225"
  tab.point_at(dial, 200.0, 158.0)
  expect dial_notch(tab) == "300"
  tab.pointer_up()
  tab.point_at(dial, 150.0, 14.0)
  expect dial_notch(tab) == "300"
}

test "a finger that goes straight up the dial turns it, and doesn't scroll the page" {
  set_time_limit(240s)
  tab = open_page(until: :searched, size: phone, has_touch: true)
  scroll_to(tab, dial, 500.0)
  box = tab.bounding_box(dial)
  expect box.y.is_near(500.0, 1.0)

  // These are in the dial's own units, of which it's 300 wide.
  tab.finger_down(dial, 250.0, 140.0)
  tab.finger_move(dial, 250.0, 46.0)
  tab.finger_up()
  wait(500ms)
  expect dial_notch(tab) == "225" and tab.bounding_box(dial) == box
}

test "each layer has an arc over the masses where it closes" {
  set_time_limit(120s)
  tab = open_tab("/")
  wait(100ms)
  expect tab.count(css(".span")) == 4

  // The first goes from end to end. The second stops just past the top.
  expect tab.attribute(css(".span:nth-of-type(3)"), "d")
    == "M 34.0 146.0 A 116 116 0 0 1 266.0 146.0"
  expect tab.attribute(css(".span:nth-of-type(4)"), "d")
    == "M 38.5 146.0 A 111.5 111.5 0 0 1 157.0 34.7"
}

test "the dial turns by itself, comes back from the end, and stops when it's touched" {
  set_time_limit(120s)
  tab = open_tab("/")
  tab.press_in(dial, "end")
  tab.click("Turn by itself")
  wait(300ms)
  expect 290 < (dial_notch(tab).to_int() else 0) < 300
  tab.click("Earth & Moon")
  wait(300ms)
  expect dial_notch(tab) == "100" and tab.is_visible("Turn by itself")
}

// A browser has no lock on its storage, so any save of the design can erase another window's.
test "a dial that's turning never saves over the title and the layers" {
  set_time_limit(120s)
  tab = open_page(design_of([:ring]))
  other = open_tab("/")
  other.type("Title of the print", "For Ada")
  before = saved_text(tab)
  tab.click("Turn by itself")
  wait(300ms)
  tab.click("Stop turning")
  expect saved_text(tab) == before

  // The dial's setting is still shared, and still kept.
  turned_to = dial_notch(tab)
  tab.reload()
  expect turned_to != "100" and dial_notch(tab) == turned_to and dial_notch(other) == turned_to
}

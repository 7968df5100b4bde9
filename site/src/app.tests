import test_tabs { css, open_blank_tab, open_tab, role, wait }
import ./views/visits { design_of, open_with, path_count }

with test_tabs

test "a first visit opens on a finished print" {
  set_time_limit(120s)
  tab = open_tab("/")
  wait(100ms)
  expect tab.name_of(css("#print"))
    == "A print of 42 closed paths. Ember 98.785% · Pearl 1.215% · like Earth & Moon"
}

test "saved text that makes no sense gives way to the starter" {
  set_time_limit(120s)
  tab = open_blank_tab()
  tab.store(:local, "design", `{"title":"Mine","notch":999,"layers":[]}`)
  tab.store(:local, "speeds", `{"slowest":200,"fastest":100}`)
  tab.visit("/")
  wait(100ms)
  expect path_count(tab) == 42 and tab.is_visible("0.00 to 2.00")
}

test "the page states its tolerance" {
  tab = open_with(design_of([]))
  tab.click("How it works")
  expect tab.has_text(
    role(:dialog),
    "within one millionth of its start, in both position and velocity",
  )
  tab.press("escape")
  expect tab.count(role(:dialog)) == 0
}

test "it fits a phone, a tablet and a small laptop" {
  set_time_limit(120s)
  tab = open_with(design_of([:bean, :horseshoe]))
  for (width, height) in [(340, 700), (820, 1100), (1120, 650)] {
    tab.resize(width, height)
    expect not tab.overflows_horizontally(css("html"))
    print = tab.bounding_box(css("#print"))
    expect print.width > 300.0 and not print.overlaps(tab.bounding_box("Mass dial"))
  }
}

test "random use never panics" {
  set_time_limit(120s)
  open_with(design_of([:bean, :eight])).run_random_steps(30)
}

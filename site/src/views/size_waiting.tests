// A Size slider that's moved before its stops are known.
import test_tabs { BrowserTab, css, wait }
import ../testing/controls { card, dial_notch, press, turn_to }
import ../testing/designs { design_of }
import ../testing/rows {
  blue, gold, height_of, picked, pink, remove_button, size_remark, size_slider, summary, violet,
}
import ../testing/visit { open_page, saved_design, store_design }

with test_tabs

test "a slider that's moved while its stops are worked out takes effect when they are" {
  set_time_limit(120s)
  tab = open_page(design_of([:bean]))
  expect size_remark(tab, 1) == "Finding sizes…"
  tab.press_in(size_slider(1), "end")
  expect height_of(tab, 1) == 1.65
  wait(1s)
  expect height_of(tab, 1) > 3.0 and tab.value(size_slider(1)) == "59"

  // It's forgotten if the dial is turned first.
  tab.click("Reset Bean")
  tab.click("Twins")
  wait(50ms)
  tab.press_in(size_slider(1), "end")
  turn_to(tab, "Pluto & Charon")
  turn_to(tab, "Twins")
  expect saved_design(tab) == design_of([:bean]) and height_of(tab, 1) == 0.81
}

test "moving a slider stops the dial from turning by itself, and slides from there" {
  set_time_limit(120s)
  tab = open_page(design_of([:bean]), until: :sized)
  tab.click("Turn by itself")
  wait(300ms)
  expect size_remark(tab, 1) == "Finding sizes…"
  if each(false, true) {
    tab.type(size_slider(1), "2")
  } else {
    press(tab, size_slider(1), "right", times: 2)
  }

  notch = dial_notch(tab)
  wait(1s)
  expect tab.is_visible("Turn by itself") and dial_notch(tab) == notch
  setting = saved_design(tab).layers[0].slide?.setting else panic("it was slid")
  expect notch != "100" and "{setting.start.notch}" == notch and setting.stop == 2
}

fn is_at_right_end(tab: BrowserTab, row: Int) -> Bool {
  tab.attribute(size_slider(row), "max") == tab.value(size_slider(row))
}

test "a layer that's removed while it waits for its stops follows its slider after Undo, and not its card" {
  set_time_limit(240s)
  tab = open_page(until: :searched)
  tab.click(card(80))

  // A test's workers are too quick for her to act after a pick, but this layer's turn comes last.
  tab.reload()
  wait(150ms)
  while tab.count(css(".size.busy")) > 1 { wait(1ms) }
  expect summary(tab, picked) == "9 petals, 2.37 tall"
    and size_remark(tab, picked) == "Finding sizes…"
  tab.press_in(size_slider(picked), "end")
  tab.click(remove_button(picked))
  wait(6s)
  is_undone = each(true, false)
  tab.click(if is_undone { "Undo" } else { card(80) })
  wait(1s)
  others = [gold, violet, pink, picked]
  before = others.map(row => (summary(tab, row), tab.value(size_slider(row))))
  if is_undone {
    expect summary(tab, picked) == "16 petals, 3.31 tall, Reset" and is_at_right_end(tab, picked)
  } else {
    expect summary(tab, picked) == "9 petals, 2.37 tall" and tab.value(size_slider(picked)) == "0"
  }

  press(tab, size_slider(blue), "right")
  expect height_of(tab, blue) == 1.68
  expect others.map(row => (summary(tab, row), tab.value(size_slider(row)))) == before
}

type Leaving = button | clear | other_tab
type Returning = undo | pick | pick_and_undo

// The bean is the last layer. It's picked in another tab, which needs no search.
fn leave_and_return(tab: BrowserTab, leaving: Leaving, pause: Duration, returning: Returning) {
  match leaving {
    :button => tab.click("Remove Bean")
    :clear => tab.click("Clear")
    :other_tab => store_design(tab, design_of([:ring]))
  }

  wait(pause)
  if returning != :undo { store_design(tab, design_of([:ring, :bean])) }

  if returning == :pick_and_undo {
    wait(20ms)
    tab.type(size_slider(2), "-3")
  }

  if returning != :pick { tab.click("Undo") }
}

test "however a layer leaves and returns, it's drawn at its slider's stop, and no other slider moves it" {
  set_time_limit(240s)
  leaving = each(Leaving.button, Leaving.clear, Leaving.other_tab)
  tab = open_page(design_of([]))
  for returning in Returning.all {
    if leaving == :other_tab and returning != :pick { continue }

    // Work on the stops begins at 200 ms. So the bean's are yet to come, on their way, or known.
    for (moment, pause) in [(100ms, 0ms), (100ms, 1s), (215ms, 1s), (1s, 1s)] {
      store_design(tab, design_of([:ring, :bean]), is_heard: false)
      tab.reload()
      wait(moment)
      tab.type(size_slider(2), "5")
      leave_and_return(tab, leaving, pause, returning)
      wait(1s)
      expected = if returning == :pick { ("0", 1.65) } else { ("5", 1.81) }
      expect (tab.value(size_slider(2)), height_of(tab, 2)) == expected
      press(tab, size_slider(1), "right")
      expect (tab.value(size_slider(2)), height_of(tab, 2)) == expected
    }
  }
}

test "Undo brings back a stop that a layer was waiting for only at the masses where she chose it" {
  set_time_limit(120s)
  tab = open_page(design_of([:bean]))
  tab.type(size_slider(1), "5")
  tab.click("Remove Bean")
  turn_to(tab, "Twins")
  is_turned_back = each(false, true)
  if is_turned_back { turn_to(tab, "Earth & Moon") }
  tab.click("Undo")
  wait(1s)
  expect (tab.value(size_slider(1)), height_of(tab, 1))
    == if is_turned_back { ("5", 1.81) } else { ("0", 0.81) }
}

// Sliding a Size back to stop 0, which undoes the slide.
import test_tabs { css, wait }
import ../rules/design { Design }
import ../testing/controls { arcs, card, download_file, path_count, press, turn_to }
import ../testing/designs { design_of }
import ../testing/rows { blue, figures, gold, height_of, picked, size_slider, summary }
import ../testing/visit { open_page }

with test_tabs

test "trying a Size at other masses and putting it back gives the print that she had" {
  set_time_limit(240s)
  tab = open_page(Design.starter(), until: :sized)
  before = (download_file(tab).body, arcs(tab))
  turn_to(tab, "Twins")
  expect height_of(tab, gold) == 0.83
  press(tab, size_slider(gold), "right")
  expect height_of(tab, gold) == 0.85 and tab.count(css(".reset")) == 1
  if each(false, true) {
    tab.reload()
    wait(1s)
  }

  press(tab, size_slider(gold), "left")
  expect height_of(tab, gold) == 0.83 and tab.count(css(".reset")) == 0
  turn_to(tab, "Earth & Moon")
  expect summary(tab, gold) == "4 petals, 1.14 tall"
  is_same = (download_file(tab).body, arcs(tab)) == before
  expect is_same
}

test "a flower that's slid away and back at other masses doesn't come back as a ring" {
  set_time_limit(240s)
  tab = open_page(until: :searched)
  tab.click(card(34))
  turn_to(tab, "Pluto & Charon")
  for key in ["right", "left"] { press(tab, size_slider(picked), key) }
  turn_to(tab, "Earth & Moon")
  expect summary(tab, picked) == "8 petals, 1.46 tall"
}

test "undoing a slide at other masses keeps the slide before it, which can be undone in turn" {
  set_time_limit(240s)
  tab = open_page(Design.starter(), until: :sized)
  press(tab, size_slider(blue), "right", times: 5)
  turn_to(tab, "Twins")
  for key in ["right", "left"] { press(tab, size_slider(blue), key) }
  turn_to(tab, "Earth & Moon")
  expect summary(tab, blue) == "Bean, 1.81 tall, Reset"
  press(tab, size_slider(blue), "left", times: 5)
  expect summary(tab, blue) == "Bean, 1.65 tall"
}

test "wherever a layer has been slid, a slide away and back leaves it as it was, and in her hand" {
  set_time_limit(240s)
  tab = open_page(design_of([:bean]), until: :sized)
  for landmark in ["Pluto & Charon", "Twins", "Earth & Moon"] {
    turn_to(tab, landmark)
    before = (tab.texts(css(".layer")), figures(tab, 1), arcs(tab))
    press(tab, size_slider(1), "right")
    tab.reload()
    wait(1s)

    // The second press passes through the stop where it began.
    tab.focus(size_slider(1))
    always(
      () => tab.is_focused(size_slider(1)) and path_count(tab) == 1,
      () => {
        for key in ["left", "left", "right"] {
          tab.press(key)
          wait(100ms)
        }
      },
    )

    expect (tab.texts(css(".layer")), figures(tab, 1), arcs(tab)) == before
    press(tab, size_slider(1), "right", times: 2)
  }
}

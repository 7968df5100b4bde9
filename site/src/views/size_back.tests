// Sliding a Size back to stop 0, which undoes the slide.
import test_tabs { css, wait }
import ../rules/starter { starter_design }
import ../testing/controls { arcs, card, download_file, path_count, press, turn_to }
import ../testing/designs { design_of }
import ../testing/rows { blue, figures, gold, height_of, picked, size_slider, summary }
import ../testing/visit { open_page, saved_text }

with test_tabs

test "trying a Size at other masses and putting it back gives the print that she had" {
  set_time_limit(240s)
  tab = open_page(starter_design(), until: :sized)
  before = (download_file(tab).body, arcs(tab))
  turn_to(tab, "Twins")
  expect height_of(tab, gold) == 0.83
  press(tab, size_slider(gold), "right")
  expect height_of(tab, gold) == 0.85 and tab.count(css(".reset")) == 1
  if each(false, true) {
    tab.reload()
    wait(1s)
  }

  press(tab, size_slider(gold), "left")
  expect height_of(tab, gold) == 0.83 and tab.count(css(".reset")) == 0
  turn_to(tab, "Earth & Moon")
  expect summary(tab, gold) == "4 petals, 1.14 tall"
  is_same = (download_file(tab).body, arcs(tab)) == before
  expect is_same
}

test "a flower that's slid away and back at other masses doesn't come back as a ring" {
  set_time_limit(240s)
  tab = open_page(until: :searched)
  tab.click(card(34))
  turn_to(tab, "Pluto & Charon")
  for key in ["right", "left"] { press(tab, size_slider(picked), key) }
  turn_to(tab, "Earth & Moon")
  expect summary(tab, picked) == "8 petals, 1.46 tall"
}

test "undoing a slide at other masses keeps the slide before it, which can be undone in turn" {
  set_time_limit(240s)
  tab = open_page(starter_design(), until: :sized)
  press(tab, size_slider(blue), "right", times: 5)
  turn_to(tab, "Twins")
  for key in ["right", "left"] { press(tab, size_slider(blue), key) }
  turn_to(tab, "Earth & Moon")
  expect summary(tab, blue) == "Bean, 1.81 tall, Reset"
  press(tab, size_slider(blue), "left", times: 5)
  expect summary(tab, blue) == "Bean, 1.65 tall"
}

test "wherever a layer has been slid, a slide away and back leaves it as it was, and in her hand" {
  set_time_limit(240s)
  tab = open_page(design_of([:bean]), until: :sized)
  for landmark in ["Pluto & Charon", "Twins", "Earth & Moon"] {
    turn_to(tab, landmark)
    before = (tab.texts(css(".layer")), figures(tab, 1), arcs(tab))
    press(tab, size_slider(1), "right")
    tab.reload()
    wait(1s)

    // The second press passes through the stop where it began.
    tab.focus(size_slider(1))
    always(
      () => tab.is_focused(size_slider(1)) and path_count(tab) == 1,
      () => {
        for key in ["left", "left", "right"] {
          tab.press(key)
          wait(100ms)
        }
      },
    )

    expect (tab.texts(css(".layer")), figures(tab, 1), arcs(tab)) == before
    press(tab, size_slider(1), "right", times: 2)
  }
}

// The text that the page saved for this test's design before its code was tidied.
const slid_twice = `{"title":"Lace around two worlds","notch":100,"world_size":4,"layers":`
  + `[{"origin":{"notch":100,"seed":{"launch":{"x":-0.575,"speed":-0.3979363090646965},"period":`
  + `6.33930380638487}},"name":"4 petals","ink":"gold","threads":9},{"origin":{"notch":100,"seed":`
  + `{"launch":{"x":-1.45,"speed":1.0137586881952312},"period":18.66026776743101}},"name":`
  + `"4 petals","ink":"violet","threads":11},{"origin":{"notch":100,"seed":{"launch":{"x":0.55,`
  + `"speed":1.091214385686648},"period":5.872700118801458}},"name":"Bean","ink":"sky","threads":`
  + `13,"slide":{"setting":{"start":{"notch":300,"seed":{"launch":{"x":0.6162092093905036,"speed":`
  + `1.6094494048600625},"period":1.7290011431560188}},"stop":3},"seed":{"launch":{"x":`
  + `0.5727280155559694,"speed":1.6172788928846853},"period":1.9869118310055935},"name":"Ring",`
  + `"before":[{"slid":[{"start":{"notch":200,"seed":{"launch":{"x":0.5823353105645045,"speed":`
  + `1.1692070870704256},"period":3.688661535118876}},"stop":2},{"launch":{"x":0.5648227119950863,`
  + `"speed":1.2005208375448886},"period":3.8585684714565223},"Bean"]},"unslid"]}},{"origin":`
  + `{"notch":100,"seed":{"launch":{"x":-0.575,"speed":-0.9885470954338244},"period":`
  + `6.22513595411155}},"name":"Bean","ink":"rose","threads":9}]}`

test "two slides are saved as they always were, and can be undone in turn from that text" {
  set_time_limit(240s)
  tab = open_page(until: :searched)
  first_print = download_file(tab).body
  turn_to(tab, "Pluto & Charon")
  press(tab, size_slider(blue), "right", times: 2)
  expect height_of(tab, blue) == 1.29
  turn_to(tab, "Twins")
  expect summary(tab, blue) == "Ring, 0.85 tall, Reset"
  press(tab, size_slider(blue), "right", times: 3)
  expect height_of(tab, blue) == 0.97
  expect saved_text(tab) == slid_twice

  tab.store(:local, "design", slid_twice, is_heard: false)
  tab.reload()
  wait(1s)
  press(tab, size_slider(blue), "left", times: 3)
  expect summary(tab, blue) == "Ring, 0.85 tall, Reset"
  turn_to(tab, "Pluto & Charon")
  expect summary(tab, blue) == "Bean, 1.29 tall, Reset" and tab.value(size_slider(blue)) == "2"
  press(tab, size_slider(blue), "left", times: 2)
  expect summary(tab, blue) == "Bean, 1.21 tall"
  turn_to(tab, "Earth & Moon")
  is_same = download_file(tab).body == first_print
  expect is_same
}

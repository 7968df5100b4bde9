import test_tabs { BrowserTab, css, wait }
import ../testing/controls { card, path_count, scroll_to, search_between }
import ../testing/designs { design_of }
import ../testing/visit { open_page, phone, store_design }

with test_tabs

// Presses a card, which has to be in the same place at every moment of the next second.
fn expect_stays_put(tab: BrowserTab, target: Str, is_touch: Bool) {
  top = tab.bounding_box(target).y
  if is_touch { tab.tap(target) } else { tab.click(target) }
  for pause in [0ms, 5ms, 10ms, 20ms, 1s] {
    wait(pause)
    expect tab.bounding_box(target).y.is_near(top, 2.0)
  }
}

test "a card stays under her finger as she picks it and takes it out" {
  set_time_limit(240s)
  (width, height, is_touch, number, top) =
    each((390, 800, true, 4, 590.0), (820, 1180, true, 4, 800.0), (1024, 768, false, 1, 560.0))
  tab = open_page(until: :searched, size: (width, height), has_touch: is_touch)
  scroll_to(tab, card(number), top)
  expect tab.bounding_box(card(number)).y.is_near(top, 1.0)
  first_four = tab.texts(css(".layer"))
  expect_stays_put(tab, card(number), is_touch)
  expect tab.count(css(".layer")) == 5
  expect_stays_put(tab, card(number), is_touch)
  expect tab.texts(css(".layer")) == first_four
}

// The first layer also takes the place of a note, and the page can be at either end of its scroll.
test "a card stays put in any window, wherever the page is scrolled to, and whatever the print has" {
  set_time_limit(240s)
  (width, height) = each((320, 640), (390, 800), (820, 1400), (1100, 700), (1440, 900))
  tab = open_page(design_of([]), until: :sized, size: (width, height), has_touch: true)
  search_between(tab, 35, 45)
  last = css(".shelf li:last-child button")
  for design in [design_of([]), design_of([:ring, :bean])] {
    store_design(tab, design)
    wait(100ms)
    for (target, down) in [(card(1), 0.75), (card(1), 0.45), (last, 0.75), (last, 0.0)] {
      scroll_to(tab, target, down * F64(height))
      tab.focus(target)
      for count in [design.layers.size + 1, design.layers.size] {
        expect_stays_put(tab, target, true)
        expect tab.count(css(".layer")) == count
      }

      // Undo would cover the last card.
      tab.click("Dismiss")
    }
  }
}

test "a scroll just after a pick isn't taken back when the layer is woven" {
  set_time_limit(120s)
  tab = open_page(design_of([]), until: :sized, size: phone, has_touch: true)
  search_between(tab, 35, 45)
  scroll_to(tab, card(1), 590.0)
  tab.tap(card(1))
  expect tab.is_visible("Weaving…")
  scroll_to(tab, card(1), 400.0)
  expect path_count(tab) > 0 and tab.bounding_box(card(1)).y.is_near(400.0, 2.0)
}

import test_tabs { css, wait }
import ../rules/gallery { Batch, Gallery }
import ../rules/shape { Shape }
import ../rules/words
import ../testing/controls { dial_notch, search_between }
import ../testing/designs { design_of }
import ../testing/visit { open_page }

with test_tabs

test "the counts, the shelves and the labels are those of the search that was asked for" {
  set_time_limit(120s)
  tab = open_page(design_of([]))
  tab.click("Pluto & Charon")
  search_between(tab, 100, 150)
  expect tab.texts(css("output")).has("1.00 to 1.50")

  var gallery = Gallery(200, Speeds { slowest: 100, fastest: 150 })
  for spot in 0..35 { gallery.add(Batch.from_spot(200, spot, gallery.speeds)) }
  tally = gallery.tally
  expect tab.texts(css(".gallery dd"))
    == [35 * 2 * 80, tally.hit, tally.promising, tally.closed].map(count => count.with_commas())
  expect tab.is_visible("{gallery.finds.size} different shapes")

  for shape in Shape.all {
    finds = gallery.finds.filter(find => find.look.shape == shape)
    tab.click("{shape.title} {finds.size}")
    expect tab.texts(css(".shelf b")) == finds.map(find => find.look.name())
    expect tab.texts(css(".shelf small")) == finds.map(find => words.label(find.orbit))
  }
}

test "searching further adds a round, and new masses start the count again" {
  set_time_limit(120s)
  tab = open_page(design_of([]), until: :sized)
  expect tab.is_visible("None were found. Try a wider range of speeds, or other masses.")
  tab.click("Search further")
  expect tab.is_disabled("Search further")
  wait(1s)
  expect tab.texts(css(".gallery dd"))[0] == "11,200"

  // This one is interrupted.
  tab.click("Search further")
  wait(50ms)
  tab.click("Twins")
  wait(1s)
  expect tab.texts(css(".gallery dd"))[0] == "5,600" and tab.is_enabled("Search further")
}

test "the search waits while the dial turns by itself, and runs once it stops" {
  set_time_limit(240s)
  tab = open_page(until: :searched)
  tab.click("Turn by itself")
  wait(1s)
  expect dial_notch(tab) != "100" and tab.is_visible("Waiting for the dial to stop")
  expect tab.is_disabled("Search further")
  tab.click("Stop turning")
  wait(2s)
  expect not tab.is_visible("Waiting for the dial to stop") and tab.is_enabled("Search further")
  expect tab.texts(css(".gallery dd"))[0] == "5,600"
}

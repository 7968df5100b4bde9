import test_tabs { BrowserTab, TestColor, css, wait }
import ../rules/gallery { Batch, Gallery }
import ../rules/model { fly_slowly }
import ../rules/samples { Sample }
import ../rules/search { Speeds }
import ../testing/controls { card, flower_card, flower_picture, open_shelf, path_count, scroll_to, search_between }
import ../testing/designs { design_of, slid_to_left_end }
import ../testing/visit { open_page, phone, saved_design, store_design }

with test_tabs

test "the counts, the shelves and the labels are those of the search that was asked for" {
  set_time_limit(120s)
  tab = open_page(design_of([]))
  tab.click("Pluto & Charon")
  search_between(tab, 100, 150)
  expect tab.texts(css("output")).has("1.00 to 1.50")

  var gallery = Gallery(200, Speeds { slowest: 100, fastest: 150 })
  for spot in 0..35 { gallery.add(Batch.from_spot(200, spot, gallery.speeds)) }
  tally = gallery.tally
  expect tab.texts(css(".gallery dd"))
    == [35 * 2 * 80, tally.hit, tally.promising, tally.closed].map(count => count.with_commas())
  expect tab.is_visible("{gallery.finds.size} different shapes")

  for shape in Shape.all {
    finds = gallery.finds.filter(find => find.look.shape == shape)
    tab.click("{shape.title} {finds.size}")
    expect tab.texts(css(".shelf b")) == finds.map(find => find.look.name())
    expect tab.texts(css(".shelf small")) == finds.map(find => words.label(find.orbit))
  }
}

test "a card puts its path in the print, and takes it out again" {
  set_time_limit(120s)
  tab = open_page(design_of([]))
  search_between(tab, 35, 45)
  tab.click(flower_card)
  wait(100ms)
  expect path_count(tab) == 7 and tab.count(css(".shelf [aria-pressed=true]")) == 1
  tab.click(css(".shelf [aria-pressed=true]"))
  wait(100ms)
  expect path_count(tab) == 0 and tab.count(css(".shelf [aria-pressed=true]")) == 0
}

test "a ninth layer is refused, with a reason" {
  set_time_limit(120s)
  tab = open_page(design_of([
    :bean, :ring, :eight, :wreath, :four_petals, :seven_petals, :horseshoe,
  ]))
  search_between(tab, 130, 140)
  tab.click(card(1))
  expect not tab.is_visible("A print holds 8 layers. Remove one to make room.")
  tab.click(card(2))
  expect tab.is_visible("A print holds 8 layers. Remove one to make room.")
  expect tab.attribute(card(2), "aria-pressed") == "false"
}

test "a card that's picked just after the dial has turned is carried to the new masses" {
  set_time_limit(120s)
  tab = open_page(design_of([]))
  search_between(tab, 35, 45)
  tab.click("Twins")
  tab.click(flower_card)
  wait(100ms)
  expect tab.name_of(css("#print"))
    == "A print of 7 closed paths. Ember 50.0% · Pearl 50.0% · equal twins"
}

test "searching further adds a round, and new masses start the count again" {
  set_time_limit(120s)
  tab = open_page(design_of([]), until: :sized)
  expect tab.is_visible("None were found. Try a wider range of speeds, or other masses.")
  tab.click("Search further")
  expect tab.is_disabled("Search further")
  wait(1s)
  expect tab.texts(css(".gallery dd"))[0] == "11,200"

  // This one is interrupted.
  tab.click("Search further")
  wait(50ms)
  tab.click("Twins")
  wait(1s)
  expect tab.texts(css(".gallery dd"))[0] == "5,600" and tab.is_enabled("Search further")
}

test "a card's picture is of its own path" {
  set_time_limit(120s)
  tab = open_page(design_of([]))
  search_between(tab, 35, 45)
  side = tab.bounding_box(flower_picture).width

  // The picture spans from the flower's tip at -0.575 to 1.05, over 106 of its 120 units.
  scale = side * (106.0 / 120.0) / 1.625
  for time in [0.0, 0.8, 2.0, 4.0] {
    place = fly_slowly(0.01215, Sample.four_petals.seed().launch.state(), time).finish
    (x, y) = (side * 7.0 / 120.0 + (place.x + 0.575) * scale, side / 2.0 - place.y * scale)
    expect [-1.0, -0.5, 0.0, 0.5, 1.0].any(dx => tab.color_at(flower_picture, x + dx, y).a > 150)
  }

  expect tab.color_at(flower_picture, 0.2 * side, 0.2 * side).a == 0
}

test "a path in the print keeps its tick when other speeds find it again" {
  set_time_limit(120s)
  tab = open_page(design_of([]))
  search_between(tab, 35, 45)
  tab.click(flower_card)
  search_between(tab, 35, 40)
  expect tab.attribute(flower_card, "aria-pressed") == "true"
  tab.click(flower_card)
  expect tab.count(css(".layer")) == 0
}

test "a layer that its card takes out can be put back as it was" {
  set_time_limit(120s)
  tab = open_page(design_of([:four_petals]))
  tab.type("Threads of 4 petals", "2")
  tab.click("Color of 4 petals")
  tab.click("Mint")
  styled = tab.stored(:local, "design")
  search_between(tab, 35, 45)

  // A second press, as in a double click, layers the path afresh.
  presses = each(1, 2)
  for _ in 0..presses { tab.click(flower_card) }
  expect tab.stored(:local, "design") != styled
  tab.click("Undo")
  wait(100ms)
  expect tab.texts(css(".layer .count")) == ["2 threads"]
  expect saved_design(tab).layers[0].ink == :mint
}

test "an Undo that finds the print full can be tried again once there's room" {
  set_time_limit(120s)
  tab = open_page(design_of([
    :bean, :ring, :eight, :wreath, :four_petals, :seven_petals, :horseshoe,
  ]))
  search_between(tab, 130, 140)
  tab.click("Clear")
  tab.click(card(1))
  tab.click(card(2))
  tab.click("Undo")
  wait(1m)
  expect tab.count(css(".layer")) == 8 and not tab.is_visible("Remove Horseshoe")
  expect tab.is_visible("A print holds 8 layers, so 1 layer isn't back yet. Make room, then Undo.")

  // This waits for the card's own Undo to go.
  tab.click(card(1))
  wait(1m)
  tab.click("Undo")
  expect tab.is_visible("Remove Horseshoe")
}

test "a slid layer's card stays ticked and removes it, and Undo brings it back as slid" {
  set_time_limit(120s)
  design = slid_to_left_end(design_of([:bean]), 0)
  tab = open_page(design)
  search_between(tab, 105, 115)
  open_shelf(tab, "Beans")
  ticked = css(".shelf [aria-pressed=true]")
  expect tab.name_of(ticked) == "Bean: 0 turns round Ember, 1 turn clockwise round Pearl"
  tab.click(ticked)
  expect tab.count(css(".layer")) == 0 and tab.is_visible("Ring was removed.")
  tab.click("Undo")
  wait(100ms)
  expect tab.texts(css(".layer b")) == ["Ring"] and tab.count(ticked) == 1
  expect saved_design(tab) == design
}

// The 240 pixels of a row of a card's picture, which is `y` of its 120 units down.
fn colors_across(tab: BrowserTab, picture: Str, y: F64) -> List<TestColor> {
  unit = tab.bounding_box(picture).width / 120.0
  List.filled_by(240, x => tab.color_at(picture, (F64(x) + 0.5) * unit / 2.0, y * unit))
}

fn is_ember(color: TestColor) -> Bool { color == TestColor { r: 255, g: 157, b: 66, a: 255 } }
fn is_pearl(color: TestColor) -> Bool { color == TestColor { r: 169, g: 212, b: 255, a: 255 } }
fn is_path(color: TestColor) -> Bool { color.a > 100 and color.b > 200 and color.r > 180 }

// Where a path's outermost crossings of the line are, by the worlds that are drawn on it.
fn reach_across(colors: [TestColor]) -> (F64, F64) {
  (ember, pearl) = (middle_of(colors, is_ember), middle_of(colors, is_pearl))
  left = colors.find_where(is_path) else panic("there's no path")
  right = colors.find_last_where(is_path) else panic("there's no path")
  ((F64(left) - ember) / (pearl - ember), (F64(right) - ember) / (pearl - ember))
}

fn middle_of(colors: [TestColor], is_world: fn(TestColor) -> Bool) -> F64 {
  first = colors.find_where(is_world) else panic("a world isn't shown")
  F64(first + (colors.find_last_where(is_world) else first)) / 2.0
}

test "a card shows its path beside both worlds, and a tiny one has a close-up too" {
  set_time_limit(240s)
  tab = open_page(design_of([]))
  search_between(tab, 0, 200)
  open_shelf(tab, "Beans")
  expect tab.texts(css(".shelf .height")).starts_with(["1.59 tall", "2.74 tall", "0.27 tall"])

  // The pink bean crosses the line at -1.41 and -0.575.
  (left, right) =
    reach_across(colors_across(tab, css("[aria-description='1.59 tall'] canvas"), 60.0))
  expect left.is_near(-1.41, 0.06) and right.is_near(-0.575, 0.06)

  // The tiny one is 0.085 wide, round -0.99. In its lens it's 74 units tall, and half as wide.
  tiny = css("[aria-description='0.17 tall'] canvas")
  (tiny_left, tiny_right) = reach_across(colors_across(tab, tiny, 103.0))
  expect tiny_left.is_near(-1.035, 0.04) and tiny_right.is_near(-0.95, 0.04)
  lens = colors_across(tab, tiny, 43.0)
  expect lens[80..86].any(is_path)
    and lens[154..160].any(is_path)
    and not lens[90..150].any(is_path)

  for number in 1..=tab.count(css(".shelf li")) {
    picture = css(".shelf li:nth-child({number}) canvas")
    expect [60.0, 103.0].any(y => {
      colors = colors_across(tab, picture, y)
      colors.any(is_ember) and colors.any(is_pearl) and colors.any(is_path)
    })
  }
}

// Presses a card, which has to be in the same place at every moment of the next second.
fn expect_stays_put(tab: BrowserTab, target: Str, is_touch: Bool) {
  top = tab.bounding_box(target).y
  if is_touch { tab.tap(target) } else { tab.click(target) }
  for pause in [0ms, 5ms, 10ms, 20ms, 1s] {
    wait(pause)
    expect tab.bounding_box(target).y.is_near(top, 2.0)
  }
}

test "a card stays under her finger as she picks it and takes it out" {
  set_time_limit(240s)
  (width, height, is_touch, number, top) =
    each((390, 800, true, 4, 590.0), (820, 1180, true, 4, 800.0), (1024, 768, false, 1, 560.0))
  tab = open_page(until: :searched, size: (width, height), has_touch: is_touch)
  scroll_to(tab, card(number), top)
  expect tab.bounding_box(card(number)).y.is_near(top, 1.0)
  first_four = tab.texts(css(".layer"))
  expect_stays_put(tab, card(number), is_touch)
  expect tab.count(css(".layer")) == 5
  expect_stays_put(tab, card(number), is_touch)
  expect tab.texts(css(".layer")) == first_four
}

// The first layer also takes the place of a note, and the page can be at either end of its scroll.
test "a card stays put in any window, wherever the page is scrolled to, and whatever the print has" {
  set_time_limit(240s)
  (width, height) = each((320, 640), (390, 800), (820, 1400), (1100, 700), (1440, 900))
  tab = open_page(design_of([]), until: :sized, size: (width, height), has_touch: true)
  search_between(tab, 35, 45)
  last = css(".shelf li:last-child button")
  for design in [design_of([]), design_of([:ring, :bean])] {
    store_design(tab, design)
    wait(100ms)
    for (target, down) in [(card(1), 0.75), (card(1), 0.45), (last, 0.75), (last, 0.0)] {
      scroll_to(tab, target, down * F64(height))
      tab.focus(target)
      for count in [design.layers.size + 1, design.layers.size] {
        expect_stays_put(tab, target, true)
        expect tab.count(css(".layer")) == count
      }

      // Undo would cover the last card.
      tab.click("Dismiss")
    }
  }
}

test "a scroll just after a pick isn't taken back when the layer is woven" {
  set_time_limit(120s)
  tab = open_page(design_of([]), until: :sized, size: phone, has_touch: true)
  search_between(tab, 35, 45)
  scroll_to(tab, card(1), 590.0)
  tab.tap(card(1))
  expect tab.is_visible("Weaving…")
  scroll_to(tab, card(1), 400.0)
  expect path_count(tab) > 0 and tab.bounding_box(card(1)).y.is_near(400.0, 2.0)
}

import test_tabs { BrowserTab, TestColor, css, wait }
import ../rules/model { fly_slowly }
import ../rules/samples { Sample }
import ../testing/controls {
  card, flower_card, flower_picture, open_shelf, path_count, search_between, text_of,
}
import ../testing/designs { design_of }
import ../testing/visit { open_page }

with test_tabs

test "a card puts its path in the print, and takes it out again" {
  set_time_limit(120s)
  tab = open_page(design_of([]))
  search_between(tab, 35, 45)
  tab.click(flower_card)
  wait(100ms)
  expect path_count(tab) == 7 and tab.count(css(".shelf [aria-pressed=true]")) == 1
  tab.click(css(".shelf [aria-pressed=true]"))
  wait(100ms)
  expect path_count(tab) == 0 and tab.count(css(".shelf [aria-pressed=true]")) == 0
}

test "a ninth layer is refused, with a reason" {
  set_time_limit(120s)
  tab = open_page(design_of([
    :bean, :ring, :eight, :wreath, :four_petals, :seven_petals, :horseshoe,
  ]))
  search_between(tab, 130, 140)
  tab.click(card(1))
  expect not tab.is_visible("A print holds 8 layers. Remove one to make room.")
  tab.click(card(2))
  expect tab.is_visible("A print holds 8 layers. Remove one to make room.")
  expect tab.attribute(card(2), "aria-pressed") == "false"
}

test "a card that's picked just after the dial has turned is carried to the new masses" {
  set_time_limit(120s)
  tab = open_page(design_of([]))
  search_between(tab, 35, 45)
  tab.click("Twins")
  tab.click(flower_card)
  wait(100ms)
  expect tab.name_of(css("#print"))
    == "A print of 7 closed paths. Ember 50.0% · Pearl 50.0% · equal twins"
}

test "a card's picture is of its own path" {
  set_time_limit(120s)
  tab = open_page(design_of([]))
  search_between(tab, 35, 45)
  side = tab.bounding_box(flower_picture).width

  // The picture spans from the flower's tip at -0.575 to 1.05, over 106 of its 120 units.
  scale = side * (106.0 / 120.0) / 1.625
  for time in [0.0, 0.8, 2.0, 4.0] {
    place = fly_slowly(0.01215, Sample.four_petals.seed().launch.state(), time).finish
    (x, y) = (side * 7.0 / 120.0 + (place.x + 0.575) * scale, side / 2.0 - place.y * scale)
    expect [-1.0, -0.5, 0.0, 0.5, 1.0].any(dx => tab.color_at(flower_picture, x + dx, y).a > 150)
  }

  expect tab.color_at(flower_picture, 0.2 * side, 0.2 * side).a == 0
}

test "a path in the print keeps its tick when other speeds find it again" {
  set_time_limit(120s)
  tab = open_page(design_of([]))
  search_between(tab, 35, 45)
  tab.click(flower_card)
  search_between(tab, 35, 40)
  expect tab.attribute(flower_card, "aria-pressed") == "true"
  tab.click(flower_card)
  expect tab.count(css(".layer")) == 0
}

// The 240 pixels of a row of a card's picture, which is `y` of its 120 units down.
fn colors_across(tab: BrowserTab, picture: Str, y: F64) -> List<TestColor> {
  unit = tab.bounding_box(picture).width / 120.0
  List.filled_by(240, x => tab.color_at(picture, (F64(x) + 0.5) * unit / 2.0, y * unit))
}

fn is_ember(color: TestColor) -> Bool { color == TestColor { r: 255, g: 157, b: 66, a: 255 } }
fn is_pearl(color: TestColor) -> Bool { color == TestColor { r: 169, g: 212, b: 255, a: 255 } }
fn is_path(color: TestColor) -> Bool { color.a > 100 and color.b > 200 and color.r > 180 }

// Where a path's outermost crossings of the line are, by the worlds that are drawn on it.
fn reach_across(colors: [TestColor]) -> (F64, F64) {
  (ember, pearl) = (middle_of(colors, is_ember), middle_of(colors, is_pearl))
  left = colors.find_where(is_path) else panic("there's no path")
  right = colors.find_last_where(is_path) else panic("there's no path")
  ((F64(left) - ember) / (pearl - ember), (F64(right) - ember) / (pearl - ember))
}

fn middle_of(colors: [TestColor], is_world: fn(TestColor) -> Bool) -> F64 {
  first = colors.find_where(is_world) else panic("a world isn't shown")
  F64(first + (colors.find_last_where(is_world) else first)) / 2.0
}

test "a card shows its path beside both worlds, and a tiny one has a close-up too" {
  set_time_limit(240s)
  tab = open_page(design_of([]))
  search_between(tab, 0, 200)
  open_shelf(tab, "Beans")
  expect tab.texts(css(".shelf .height")).starts_with(["1.59 tall", "2.74 tall", "0.27 tall"])

  // The pink bean crosses the line at -1.41 and -0.575.
  (left, right) =
    reach_across(colors_across(tab, css("[aria-description='1.59 tall'] canvas"), 60.0))
  expect left.is_near(-1.41, 0.06) and right.is_near(-0.575, 0.06)

  // The tiny one is 0.085 wide, round -0.99. In its lens it's 74 units tall, and half as wide.
  tiny = css("[aria-description='0.17 tall'] canvas")
  (tiny_left, tiny_right) = reach_across(colors_across(tab, tiny, 103.0))
  expect tiny_left.is_near(-1.035, 0.04) and tiny_right.is_near(-0.95, 0.04)
  lens = colors_across(tab, tiny, 43.0)
  expect lens[80..86].any(is_path)
    and lens[154..160].any(is_path)
    and not lens[90..150].any(is_path)

  for number in 1..=tab.count(css(".shelf li")) {
    picture = css(".shelf li:nth-child({number}) canvas")
    expect [60.0, 103.0].any(y => {
      colors = colors_across(tab, picture, y)
      colors.any(is_ember) and colors.any(is_pearl) and colors.any(is_path)
    })
  }
}

test "an empty shelf of horseshoes says where to find some" {
  set_time_limit(240s)
  tab = open_page(until: :searched)
  tab.click("Twins")
  wait(2s)
  open_shelf(tab, "Horseshoes")
  expect tab.count(css(".shelf li")) == 0
  expect text_of(tab, css(".shelf"))
    == "None were found. Horseshoes need a light Pearl and a slow start, so try Sun & Jupiter, with speeds from 0."
}

import test_tabs { css, open_tab, wait }
import ../rules/path_id { PathId }
import ../rules/samples { Sample }
import ../testing/controls { dial_notch, path_count }
import ../testing/designs { design_of, slid_to_left_end }
import ../testing/rows { layer_names }
import ../testing/visit { open_page, saved_design, store_design }

with test_tabs

test "each layer is labeled with its turns round each world" {
  tab = open_page(design_of([:seven_petals, :eight, :horseshoe]))
  expect layer_names(tab) == ["7 petals", "Knot", "Horseshoe"]
  expect tab.texts(css(".layer .title small"))
    == ["Ember 5↺ · Pearl 0", "Ember 1↺ · Pearl 1↻", "Ember 0 · Pearl 0"]
}

test "the figures give the launch, the lap and both gaps" {
  tab = open_page(design_of([:four_petals]))
  tab.click("Figures for 4 petals")
  orbit = Sample.four_petals.orbit()
  gaps = [orbit.flight.finish.x + 0.575, orbit.flight.finish.vy - Sample.four_petals.speed]
  position = words.tiny(gaps[0].hypot(orbit.flight.finish.y))
  velocity = words.tiny(gaps[1].hypot(orbit.flight.finish.vx))
  expect position != velocity
  expect tab.texts(css(".layer dd"))
    == ["0.398", "1.01 of their years", position, velocity, "1 × 10⁻⁶"]
}

test "threads and colors change one layer, and last through a reload" {
  set_time_limit(120s)
  tab = open_page(design_of([:bean, :ring]))
  tab.type("Threads of Ring", "5")
  tab.click("Color of Ring")
  tab.click("Mint")
  tab.reload()
  wait(100ms)
  expect tab.texts(css(".layer .count")) == ["1 thread", "5 threads"] and path_count(tab) == 6
  expect saved_design(tab).layers.map(layer => layer.ink.title) == ["Gold", "Mint"]
}

test "a layer that's lost at these masses says so, and leads back to where it closes" {
  tab = open_page(design_of([:eight, :ring]))
  tab.click("Twins")
  wait(100ms)
  expect path_count(tab) == 1 and tab.has_text(css(".resting"), "Lost at these masses.")
  tab.click("Turn to 34.8 : 1")
  wait(100ms)
  expect path_count(tab) == 2 and tab.count(css(".resting")) == 0
}

test "a saved launch that doesn't close is never drawn" {
  var design = design_of([:ring], notch: 99)
  _ = design.add(
    design.new_layer(PathId { notch: 99, seed: Sample.bean.seed() }, Sample.bean.look())
  )
  tab = open_page(design)
  expect path_count(tab) == 1 and tab.is_visible("This saved path doesn't close.")
}

test "two tabs that change the print keep each other's work" {
  set_time_limit(120s)
  tab = open_page(design_of([:bean, :ring, :wreath]))
  other = open_tab("/")
  wait(100ms)
  tab.click("Remove Bean")
  other.click("Remove Ring")
  other.click("Sun & Jupiter")
  wait(100ms)
  expect layer_names(tab) == ["Wreath"] and layer_names(other) == ["Wreath"]
  expect dial_notch(tab) == "0"
}

test "a slid layer follows the dial from its new path, and Reset works where that's lost" {
  set_time_limit(120s)
  tab = open_page(design_of([:four_petals]))
  whole_dial = "M 34.0 146.0 A 116 116 0 0 1 266.0 146.0"
  expect tab.attribute(css(".span"), "d") == whole_dial and not tab.is_visible("Reset 4 petals")

  store_design(tab, slid_to_left_end(design_of([:four_petals]), 0))
  wait(100ms)
  expect tab.attribute(css(".span"), "d") == "M 34.0 146.0 A 116 116 0 0 1 166.9 31.2"
  tab.click("Twins")
  wait(100ms)
  expect path_count(tab) == 0 and tab.has_text(css(".resting"), "Lost at these masses.")

  tab.click("Reset 4 petals")
  wait(100ms)
  expect path_count(tab) == 1 and tab.attribute(css(".span"), "d") == whole_dial
  expect saved_design(tab).layers == design_of([:four_petals]).layers
}

// Removing layers, by their buttons, their cards or Clear, and putting them back.
import test_tabs { css, wait }
import ../rules/design { Design, most_layers }
import ../rules/layer { Layer }
import ../rules/path_id { PathId }
import ../rules/samples { Sample }
import ../testing/controls { card, flower_card, open_shelf, path_count, search_between }
import ../testing/designs { design_of, slid_to_left_end }
import ../testing/rows { layer_names }
import ../testing/visit { open_page, saved_design, saved_text, store_design }

with test_tabs

test "removing and clearing can be undone" {
  tab = open_page(design_of([:bean, :ring]))
  tab.click("Remove Bean")
  expect layer_names(tab) == ["Ring"]
  tab.click("Undo")
  wait(1s)
  expect layer_names(tab) == ["Ring", "Bean"]
  tab.click("Clear")
  wait(100ms)
  expect path_count(tab) == 0 and tab.is_disabled("Clear")
  expect tab.is_visible("The print is empty. Pick a path from the gallery to begin.")
  tab.click("Undo")
  wait(100ms)
  expect layer_names(tab) == ["Ring", "Bean"] and path_count(tab) == 2
}

test "Undo is on offer for ten seconds" {
  set_time_limit(240s)
  tab = open_page(until: :searched)
  tab.click("Clear")
  wait(9s)
  expect tab.is_visible("The print was cleared.") and tab.is_visible("Undo")
  wait(2s)
  expect not tab.is_visible("The print was cleared.") and not tab.is_visible("Undo")
  expect layer_names(tab).is_empty() and path_count(tab) == 0
}

test "a layer that its card takes out can be put back as it was" {
  set_time_limit(120s)
  tab = open_page(design_of([:four_petals]))
  tab.type("Threads of 4 petals", "2")
  tab.click("Color of 4 petals")
  tab.click("Mint")
  styled = saved_text(tab)
  search_between(tab, 35, 45)

  // A second press, as in a double click, layers the path afresh.
  presses = each(1, 2)
  for _ in 0..presses { tab.click(flower_card) }
  expect saved_text(tab) != styled
  tab.click("Undo")
  wait(100ms)
  expect tab.texts(css(".layer .count")) == ["2 threads"]
  expect saved_design(tab).layers[0].ink == :mint
}

test "a slid layer's card stays ticked and removes it, and Undo brings it back as slid" {
  set_time_limit(120s)
  design = slid_to_left_end(design_of([:bean]), 0)
  tab = open_page(design)
  search_between(tab, 105, 115)
  open_shelf(tab, "Beans")
  ticked = css(".shelf [aria-pressed=true]")
  expect tab.name_of(ticked) == "Bean: 0 turns round Ember, 1 turn clockwise round Pearl"
  tab.click(ticked)
  expect tab.count(css(".layer")) == 0 and tab.is_visible("Ring was removed.")
  tab.click("Undo")
  wait(100ms)
  expect tab.texts(css(".layer b")) == ["Ring"] and tab.count(ticked) == 1
  expect saved_design(tab) == design
}

test "an Undo that finds the print full can be tried again once there's room" {
  set_time_limit(120s)
  tab = open_page(design_of([
    :bean, :ring, :eight, :wreath, :four_petals, :seven_petals, :horseshoe,
  ]))
  search_between(tab, 130, 140)
  tab.click("Clear")
  tab.click(card(1))
  tab.click(card(2))
  tab.click("Undo")
  wait(1m)
  expect tab.count(css(".layer")) == 8 and not tab.is_visible("Remove Horseshoe")
  expect tab.is_visible("A print holds 8 layers, so 1 layer isn't back yet. Make room, then Undo.")

  // This waits for the card's own Undo to go.
  tab.click(card(1))
  wait(1m)
  tab.click("Undo")
  expect tab.is_visible("Remove Horseshoe")
}

// Each layer is told from the others by its notch. None of them closes, so none is slow to weave.
fn design_with(first_notch: Int, count: Int) -> Design {
  var design = Design.blank(100)
  for notch in first_notch..first_notch + count {
    origin = PathId { notch, seed: Sample.bean.seed() }
    _ = design.add(Layer { origin, name: "Bean {notch}", ink: :mint, threads: 1 + notch % 15 })
  }

  design
}

test "Undo stays on offer until every layer is back, however full the print has become" {
  set_time_limit(120s)
  tab = open_page(design_of([]))
  for cleared_count in [1, 3, 8] {
    for newcomer_count in [0, 5, 6, 8] {
      cleared = design_with(0, cleared_count)
      store_design(tab, cleared)
      tab.click("Clear")

      // Another tab fills the print, and then makes room, a layer at a time.
      store_design(tab, design_with(20, newcomer_count))
      tab.click("Undo")
      for _ in most_layers..cleared_count + newcomer_count {
        var design = saved_design(tab)
        expect design.layers.size == most_layers and design.layers[0].origin.notch >= 20
        design.remove(copy design.layers[0].origin)
        store_design(tab, design)
        wait(1m)
        tab.click("Undo")
      }

      wait(1s)
      expect saved_design(tab).layers.ends_with(cleared.layers) and not tab.is_visible("Undo")
      expect saved_design(tab).layers.size == min(cleared_count + newcomer_count, most_layers)
    }
  }
}

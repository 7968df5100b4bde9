import json
import ./design { Design }
import ./samples { Sample }
import ./starter { starter_design, starter_layers }
import ./worlds { Worlds }

// Moves a layer's slider by this many stops, at a notch, as the page does.
fn slid(layer: Layer, notch: Notch, count: Int) -> Layer {
  track = follow(layer.path().notch, layer.path().seed)
  from = layer.setting_at(notch, track) else panic("it's drawn there")
  family = Family.of(Worlds.at(notch), from.start.seed) else panic("it closes")
  Layer { ..layer, slide: layer.slide_to(Setting { ..from, stop: from.stop + count }, family) }
}

fn saved_and_read(layer: Layer) -> Layer {
  var design = Design.blank(100)
  expect design.add(layer)
  json.decode<Design>(json.encode(design)).layers[0]
}

test "a stop gives the same path by any route, and stop 0 is the path that was picked" {
  set_time_limit(120s)
  blue = starter_layers[2]
  five = slid(blue, 100, 5)
  expect five.path() != blue.path() and five.path().notch == 100
  expect slid(saved_and_read(slid(blue, 100, -20)), 100, 25) == five
  expect slid(saved_and_read(five), 100, -5) == blue
}

test "sliding at other masses starts from the path that's shown there" {
  set_time_limit(120s)
  five = slid(starter_layers[2], 100, 5)
  shown = follow(100, five.path().seed)?.at(300) else panic("it goes this far")
  expect slid(five, 300, 0) == five
  expect slid(five, 300, 2).slide?.setting.start == PathId { notch: 300, seed: shown }
}

test "the last two slides can be undone in turn, and no more are saved" {
  set_time_limit(120s)
  var layers: List<Layer> = [starter_layers[2]]
  for notch in [200, 300, 250, 150] {
    layers.push(saved_and_read(slid(layers[layers.size - 1], notch, 1)))
  }

  expect slid(slid(layers[2], 300, -1), 200, -1) == layers[0]
  once_undone = slid(layers[4], 150, -1)
  twice_undone = slid(once_undone, 250, -1)
  expect once_undone.path() == layers[3].path() and twice_undone.path() == layers[2].path()
  expect twice_undone.slide?.before is some(:forgotten)
}

test "a slide that was saved without what came before it doesn't leap at stop 0" {
  set_time_limit(120s)
  blue = starter_layers[2]
  notch: Notch = each(100, 300)
  slide = slid(if notch == 100 { blue } else { slid(blue, 100, 5) }, notch, 1).slide
    else panic("it's slid")
  back = slid(Layer { ..blue, slide: Slide { ..slide, before: :forgotten } }, notch, -1)
  expect back.path() == slide.setting.start and (back.slide is none) == (notch == 100)
}

test "a layer has no slider where it's lost, or hasn't been followed to" {
  eight = Layer { ..starter_layers[0], origin: PathId { notch: 100, seed: Sample.eight.seed() } }
  expect eight.setting_at(300, follow(100, Sample.eight.seed())) is none
  expect eight.setting_at(101, none) is none
  expect eight.setting_at(100, none) == Setting { start: eight.origin, stop: 0 }
}

test "a slid layer is still known by its pick, and is put back as slid" {
  blue = starter_layers[2]
  small = slid(blue, 100, -40)
  expect small.slide?.name == "Ring" and (small.ink, small.threads) == (blue.ink, blue.threads)

  var design = starter_design()
  design.set_slide(blue.origin, small.slide)
  expect design.layers == [starter_layers[0], starter_layers[1], small, starter_layers[3]]
  expect design.layer(blue.origin) == small and design.layer(small.path()) is none

  var picked_again = starter_design()
  expect picked_again.put(small) and picked_again == design
}

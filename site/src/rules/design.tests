import json
import ./orbit { Orbit, close }
import ./samples { Sample }
import ./search { Speeds, search_spot }
import ./worlds { Worlds }

fn origin(notch: Notch) -> Origin { Origin { notch, seed: Sample.bean.seed() } }

test "each new layer gets an ink of its own, until the print is full" {
  var design = Design.blank(100)
  for notch in 0..8 {
    expect design.add(design.new_layer(origin(notch), Sample.bean.look()))
  }

  expect design.layers.map(it => it.ink) == Ink.all
  expect not design.add(design.new_layer(origin(8), Sample.bean.look()))

  design.remove(origin(2))
  expect design.layers.map(it => it.origin.notch) == [0, 1, 3, 4, 5, 6, 7]
  expect design.new_layer(origin(8), Sample.bean.look()).ink == :rose
}

test "restyling changes just the one layer" {
  var design = Design.starter()
  before = copy design.layers
  design.restyle(before[1].origin, :mint, 2)
  design.restyle(origin(5), :lime, 1)
  restyled = Layer { ..before[1], ink: :mint, threads: 2 }
  expect design.layers == [before[0], restyled, before[2], before[3]]
}

test "the starter's paths still close after they've been saved and read back" {
  design = json.decode<Design>(json.encode(Design.starter()))
  expect design == Design.starter() and design.layers.size == starter_layers.size
  for layer in design.layers {
    expect close(Worlds.at(design.notch), layer.origin.seed) is not none
  }
}

test "an intricate path begins with fewer threads" {
  expect Sample.ring.look().tangle.is_near(1.0, 0.01)
  expect Design.blank(100).new_layer(origin(100), Sample.bean.look()).threads == 7
  expect Design.blank(100).new_layer(origin(100), Sample.seven_petals.look()).threads == 3
}

fn reads_back(layers: [Layer]) -> Bool {
  texts = layers.map(layer => json.encode(Design { title: "", notch: 100, layers: [layer] }))
  inner = texts.map(text => text[(text.find('[') else 0) + 1..text.size - 2].utf8_lossy())
  json.try_decode<Design>(`{"title":"","notch":100,"layers":[` + inner.join(",") + "]}") is not none
}

test "saved text with a ninth layer, or with a path twice, isn't a design" {
  layers = List.filled_by(9, notch => Layer { ..starter_layers[0], origin: origin(notch) })
  expect reads_back(layers[..8])
  expect not reads_back(layers)
  expect not reads_back([layers[0], layers[1], Layer { ..layers[0], ink: :mint }])
}

// Two moons that are side by side all the way round are on the same path.
fn fly_together(a: Orbit, b: Orbit) -> Bool {
  (a.seed.period - b.seed.period).abs() < 1e-4 and [0.0, 0.13, 0.37, 0.5].all(part => {
    (here, there) = (a.place_at(part * a.seed.period), b.place_at(part * b.seed.period))
    (here.x - there.x).hypot(here.y - there.y) < 1e-4
  })
}

test "a print knows its paths from all others, whichever speeds they're found with" {
  set_time_limit(120s)
  notch: Notch = each(0, 100, 300)
  var same_count = 0
  for spot in 0..7 {
    firsts = search_spot(Worlds.at(notch), spot, Speeds { slowest: 0, fastest: 200 }).orbits
    seconds = search_spot(Worlds.at(notch), spot, Speeds { slowest: 5, fastest: 165 }).orbits
    for first in firsts {
      var design = Design.blank(notch)
      expect design.add(Layer { ..starter_layers[0], origin: Origin { notch, seed: first.seed } })
      for second in seconds {
        found = Origin { notch, seed: second.seed }
        is_same = fly_together(first, second)
        if is_same { same_count += 1 }
        expect (design.layer(found) is not none) == is_same

        var both = copy design
        expect both.add(Layer { ..starter_layers[0], origin: found }) == not is_same
      }
    }
  }

  expect same_count >= 20
}

// Moves a layer's slider by this many stops, at a notch, as the page does.
fn slid(layer: Layer, notch: Notch, count: Int) -> Layer {
  track = follow(layer.path().notch, layer.path().seed)
  from = layer.setting_at(notch, track) else panic("it's drawn there")
  family = Family.of(Worlds.at(notch), from.start.seed) else panic("it closes")
  Layer { ..layer, slide: layer.slide_to(Setting { ..from, stop: from.stop + count }, family) }
}

fn saved_and_read(layer: Layer) -> Layer {
  json.decode<Design>(json.encode(Design { title: "", notch: 100, layers: [layer] })).layers[0]
}

test "a stop gives the same path by any route, and stop 0 is the path that was picked" {
  set_time_limit(120s)
  blue = starter_layers[2]
  five = slid(blue, 100, 5)
  expect five.path() != blue.path() and five.path().notch == 100
  expect slid(saved_and_read(slid(blue, 100, -20)), 100, 25) == five
  expect slid(saved_and_read(five), 100, -5) == blue
}

test "sliding at other masses starts from the path that's shown there" {
  set_time_limit(120s)
  five = slid(starter_layers[2], 100, 5)
  shown = follow(100, five.path().seed)?.at(300) else panic("it goes this far")
  expect slid(five, 300, 0) == five
  expect slid(five, 300, 2).slide?.setting.start == Origin { notch: 300, seed: shown }
}

test "the last two slides can be undone in turn, and no more are saved" {
  set_time_limit(120s)
  var layers: List<Layer> = [starter_layers[2]]
  for notch in [200, 300, 250, 150] {
    layers.push(saved_and_read(slid(layers[layers.size - 1], notch, 1)))
  }

  expect slid(slid(layers[2], 300, -1), 200, -1) == layers[0]
  once_undone = slid(layers[4], 150, -1)
  twice_undone = slid(once_undone, 250, -1)
  expect once_undone.path() == layers[3].path() and twice_undone.path() == layers[2].path()
  expect twice_undone.slide?.before.size == 0
}

test "a slide that was saved without what came before it doesn't leap at stop 0" {
  set_time_limit(120s)
  blue = starter_layers[2]
  notch: Notch = each(100, 300)
  slide = slid(if notch == 100 { blue } else { slid(blue, 100, 5) }, notch, 1).slide
    else panic("it's slid")
  back = slid(Layer { ..blue, slide: Slide { ..slide, before: [] } }, notch, -1)
  expect back.path() == slide.setting.start and (back.slide is none) == (notch == 100)
}

test "a layer has no slider where it's lost, or hasn't been followed to" {
  eight = Layer { ..starter_layers[0], origin: Origin { notch: 100, seed: Sample.eight.seed() } }
  expect eight.setting_at(300, follow(100, Sample.eight.seed())) is none
  expect eight.setting_at(101, none) is none
  expect eight.setting_at(100, none) == Setting { start: eight.origin, stop: 0 }
}

test "a slid layer is still known by its pick, and is put back as slid" {
  blue = starter_layers[2]
  small = slid(blue, 100, -40)
  expect small.slide?.name == "Ring" and (small.ink, small.threads) == (blue.ink, blue.threads)

  var design = Design.starter()
  design.set_slide(blue.origin, small.slide)
  expect design.layers == [starter_layers[0], starter_layers[1], small, starter_layers[3]]
  expect design.layer(blue.origin) == small and design.layer(small.path()) is none

  var picked_again = Design.starter()
  expect picked_again.put(small) and picked_again == design
}

test "a design that was saved before there were slides opens as it did" {
  design = json.decode<Design>(
    `{"title":"Old","notch":120,"layers":[{"origin":{"notch":100,"seed":{"launch":`
      + `{"x":0.55,"speed":1.091214385686648},"period":5.872700118801458}},`
      + `"name":"Bean","ink":"sky","threads":13}]}`
  )
  expect design.layers == [starter_layers[2]] and design.layers[0].path() == design.layers[0].origin
}

test "World size is saved with the design, and a design that has none opens at 1×" {
  var design = Design.starter()
  expect design.world_size == 4
  design.world_size = each(5, 16)
  expect json.decode<Design>(json.encode(design)) == design
  expect json.decode<Design>(`{"title":"Old","notch":120,"layers":[]}`).world_size == 4
}

test "saved text with a World size below 1× or above 4× isn't a design" {
  size = each(3, 4, 16, 17)
  text = `{"title":"","notch":100,"layers":[],"world_size":` + "{size}}"
  expect (json.try_decode<Design>(text) is none) == (size is 3 | 17)
}

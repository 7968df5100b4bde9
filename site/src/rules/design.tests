import json
import ./orbit { Orbit }
import ./samples { Sample }
import ./search { Speeds, search_spot }
import ./starter { starter_design, starter_layers }
import ./worlds { Worlds }

fn origin(notch: Notch) -> PathId { PathId { notch, seed: Sample.bean.seed() } }

test "each new layer gets an ink of its own, until the print is full" {
  var design = Design.blank(100)
  for notch in 0..8 {
    expect design.add(design.new_layer(origin(notch), Sample.bean.look()))
  }

  expect design.layers.map(it => it.ink) == Ink.all
  expect not design.add(design.new_layer(origin(8), Sample.bean.look()))

  design.remove(origin(2))
  expect design.layers.map(it => it.origin.notch) == [0, 1, 3, 4, 5, 6, 7]
  expect design.new_layer(origin(8), Sample.bean.look()).ink == :rose
}

test "restyling changes just the one layer" {
  var design = starter_design()
  before = copy design.layers
  design.restyle(before[1].origin, :mint, 2)
  design.restyle(origin(5), :lime, 1)
  restyled = Layer { ..before[1], ink: :mint, threads: 2 }
  expect design.layers == [before[0], restyled, before[2], before[3]]
}

test "an intricate path begins with fewer threads" {
  expect Sample.ring.look().tangle.is_near(1.0, 0.01)
  expect Design.blank(100).new_layer(origin(100), Sample.bean.look()).threads == 7
  expect Design.blank(100).new_layer(origin(100), Sample.seven_petals.look()).threads == 3
}

fn reads_back(layers: [Layer]) -> Bool {
  texts = layers.map(layer => json.encode(Design { title: "", notch: 100, layers: [layer] }))
  inner = texts.map(text => text[(text.find('[') else 0) + 1..text.size - 2].utf8_lossy())
  json.try_decode<Design>(`{"title":"","notch":100,"layers":[` + inner.join(",") + "]}") is not none
}

test "saved text with a ninth layer, or with a path twice, isn't a design" {
  layers = List.filled_by(9, notch => Layer { ..starter_layers[0], origin: origin(notch) })
  expect reads_back(layers[..8])
  expect not reads_back(layers)
  expect not reads_back([layers[0], layers[1], Layer { ..layers[0], ink: :mint }])
}

// Two moons that are side by side all the way round are on the same path.
fn fly_together(a: Orbit, b: Orbit) -> Bool {
  (a.seed.period - b.seed.period).abs() < 1e-4 and [0.0, 0.13, 0.37, 0.5].all(part => {
    (here, there) = (a.place_at(part * a.seed.period), b.place_at(part * b.seed.period))
    (here.x - there.x).hypot(here.y - there.y) < 1e-4
  })
}

test "a print knows its paths from all others, whichever speeds they're found with" {
  set_time_limit(120s)
  notch: Notch = each(0, 100, 300)
  var same_count = 0
  for spot in 0..7 {
    firsts = search_spot(Worlds.at(notch), spot, Speeds { slowest: 0, fastest: 200 }).orbits
    seconds = search_spot(Worlds.at(notch), spot, Speeds { slowest: 5, fastest: 165 }).orbits
    for first in firsts {
      var design = Design.blank(notch)
      expect design.add(Layer { ..starter_layers[0], origin: PathId { notch, seed: first.seed } })
      for second in seconds {
        found = PathId { notch, seed: second.seed }
        is_same = fly_together(first, second)
        if is_same { same_count += 1 }
        expect (design.layer(found) is not none) == is_same

        var both = copy design
        expect both.add(Layer { ..starter_layers[0], origin: found }) == not is_same
      }
    }
  }

  expect same_count >= 20
}

test "a design that was saved before there were slides opens as it did" {
  design = json.decode<Design>(
    `{"title":"Old","notch":120,"layers":[{"origin":{"notch":100,"seed":{"launch":`
      + `{"x":0.55,"speed":1.091214385686648},"period":5.872700118801458}},`
      + `"name":"Bean","ink":"sky","threads":13}]}`
  )
  expect design.layers == [starter_layers[2]] and design.layers[0].path() == design.layers[0].origin
}

test "World size is saved with the design, and a design that has none opens at 1×" {
  var design = starter_design()
  expect design.world_size == 4
  design.world_size = each(5, 16)
  expect json.decode<Design>(json.encode(design)) == design
  expect json.decode<Design>(`{"title":"Old","notch":120,"layers":[]}`).world_size == 4
}

test "saved text with a World size below 1× or above 4× isn't a design" {
  size = each(3, 4, 16, 17)
  text = `{"title":"","notch":100,"layers":[],"world_size":` + "{size}}"
  expect (json.try_decode<Design>(text) is none) == (size is 3 | 17)
}

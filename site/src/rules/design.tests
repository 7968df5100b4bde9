import json
import ./orbit { close }
import ./samples { Sample }
import ./worlds { Worlds }

fn origin(notch: Notch) -> Origin { Origin { notch, seed: Sample.bean.seed() } }

test "each new layer gets an ink of its own, until the print is full" {
  var design = Design.blank(100)
  for notch in 0..8 {
    expect design.add(design.new_layer(origin(notch), Sample.bean.look()))
  }

  expect design.layers.map(it => it.ink) == Ink.all
  expect not design.add(design.new_layer(origin(8), Sample.bean.look()))

  design.remove(origin(2))
  expect design.layers.map(it => it.origin.notch) == [0, 1, 3, 4, 5, 6, 7]
  expect design.new_layer(origin(8), Sample.bean.look()).ink == :rose
}

test "restyling changes just the one layer" {
  var design = Design.starter()
  before = copy design.layers
  design.restyle(before[1].origin, :mint, 2)
  design.restyle(origin(5), :lime, 1)
  restyled = Layer { ..before[1], ink: :mint, threads: 2 }
  expect design.layers == [before[0], restyled, before[2], before[3]]
}

test "the starter's paths still close after they've been saved and read back" {
  design = json.decode<Design>(json.encode(Design.starter()))
  expect design == Design.starter() and design.layers.size == starter_layers.size
  for layer in design.layers {
    expect close(Worlds.at(design.notch), layer.origin.seed) is not none
  }
}

test "an intricate path begins with fewer threads" {
  expect Sample.ring.look().tangle.is_near(1.0, 0.01)
  expect Design.blank(100).new_layer(origin(100), Sample.bean.look()).threads == 7
  expect Design.blank(100).new_layer(origin(100), Sample.seven_petals.look()).threads == 3
}

fn reads_back(layers: [Layer]) -> Bool {
  texts = layers.map(layer => json.encode(Design { title: "", notch: 100, layers: [layer] }))
  inner = texts.map(text => text[(text.find('[') else 0) + 1..text.size - 2].utf8_lossy())
  json.try_decode<Design>(`{"title":"","notch":100,"layers":[` + inner.join(",") + "]}") is not none
}

test "saved text with a ninth layer, or with a path twice, isn't a design" {
  layers = List.filled_by(9, notch => Layer { ..starter_layers[0], origin: origin(notch) })
  expect reads_back(layers[..8])
  expect not reads_back(layers)
  expect not reads_back([layers[0], layers[1], Layer { ..layers[0], ink: :mint }])
}

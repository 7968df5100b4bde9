import json
import ./orbit { close }
import ./worlds { Worlds }

test "the starter's paths still close after they've been saved and read back" {
  design = json.decode<Design>(json.encode(starter_design()))
  expect design == starter_design() and design.layers.size == starter_layers.size
  for layer in design.layers {
    expect close(Worlds.at(design.notch), layer.origin.seed) is not none
  }
}

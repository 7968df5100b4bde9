// Designs for a page test to begin with.
import ../rules/design { Design }
import ../rules/family { Family }
import ../rules/layer { Layer }
import ../rules/path_id { PathId }
import ../rules/samples { Sample }
import ../rules/slide { Setting }
import ../rules/worlds { Worlds }

// A design with one thread of each sample. Unless it's told otherwise, the dial is where they were
// found, at the Earth and the Moon.
pub fn design_of(samples: [Sample], notch: Int = 100) -> Design {
  var design = Design.blank(notch)
  for sample in samples {
    layer = design.new_layer(PathId { notch: 100, seed: sample.seed() }, sample.look())
    _ = design.add(Layer { ..layer, threads: 1 })
  }

  design
}

// The design with one of its layers slid to the left end, at the masses where it was picked.
pub fn slid_to_left_end(take design: Design, at: Int) -> Design {
  layer = copy design.layers[at]
  family = Family.of(Worlds.at(layer.origin.notch), layer.origin.seed) else panic("it closes")
  setting = Setting { start: layer.origin, stop: family.first() }
  design.set_slide(layer.origin, layer.slide_to(setting, family))
  design
}

// The design with its worlds this many quarters of their own size.
pub fn enlarged(take design: Design, world_size: Int) -> Design {
  design.world_size = world_size
  design
}

// The print that a first visit begins with.
import ./design { Design }
import ./flight { Launch }
import ./ink { Ink }
import ./layer { Layer }
import ./orbit { Seed }
import ./path_id { PathId }
import ./ribbon { ThreadCount }

pub fn starter_design() -> Design {
  var design = Design.blank(100)
  for layer in starter_layers { _ = design.add(layer) }
  design
}

pub const starter_layers: List<Layer> = [
  starter_layer("4 petals", :gold, 9, -0.575, -0.3979363090646965, 6.33930380638487),
  starter_layer("4 petals", :violet, 11, -1.45, 1.0137586881952312, 18.66026776743101),
  starter_layer("Bean", :sky, 13, 0.55, 1.091214385686648, 5.872700118801458),
  starter_layer("Bean", :rose, 9, -0.575, -0.9885470954338244, 6.22513595411155),
]

fn starter_layer(
  name: Str,
  ink: Ink,
  threads: ThreadCount,
  x: F64,
  speed: F64,
  period: F64,
) -> Layer {
  Layer {
    origin: PathId { notch: 100, seed: Seed { launch: Launch { x, speed }, period } },
    name,
    ink,
    threads,
  }
}

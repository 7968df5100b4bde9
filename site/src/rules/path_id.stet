// Enough to fly a closed path again: a notch of the dial, and a launch that closes there. It may be
// a card's path, a stop of a slider, or either of those after the dial has turned.
import ./orbit { Seed, tolerance }
import ./worlds { Notch }

pub data PathId { notch: Notch, seed: Seed }

pub fn PathId.key(self) -> Text {
  "{@notch} {@seed.launch.x} {@seed.launch.speed} {@seed.period}"
}

// A search with other speeds finds the same path again, but for the last digits of its launch.
pub fn PathId.is_same_path(self, other: PathId) -> Bool {
  if self == other { return true }
  @notch == other.notch
    and (@seed.launch.x - other.seed.launch.x).abs() <= tolerance
    and (@seed.launch.speed - other.seed.launch.speed).abs() <= tolerance
    and (@seed.period - other.seed.period).abs() <= tolerance
}

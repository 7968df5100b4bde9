// The paths that a search has found, without the look-alikes.
import ./orbit { Orbit }
import ./search { Speeds, Tally, search_spot }
import ./shape { Look, Shape }
import ./worlds { Notch, Worlds }

pub data Find { orbit: Orbit, look: Look }

// What one launch spot gave.
pub data Batch { finds: List<Find>, tally: Tally }

pub fn Batch.from_spot(notch: Notch, spot: Size, speeds: Speeds) -> Batch {
  haul = search_spot(Worlds.at(notch), spot, speeds)
  Batch { finds: haul.orbits.map(orbit => Find { orbit, look: Look.of(orbit) }), tally: haul.tally }
}

// Finds are only ever added at the end, so a card stays put while a search goes on.
pub type Gallery {
  pub readonly notch: Notch,
  pub readonly speeds: Speeds,
  pub readonly spots_tried: Size = 0,
  pub readonly tally: Tally = Tally {},
  pub readonly finds: List<Frozen<Find>> = [],
}
  // Every path was found for these masses, and starts at a speed in this range.
  claim every find in @finds { find.orbit.worlds == Worlds.at(@notch) }
  claim every find in @finds {
    F64(@speeds.slowest) / 100.0
      <= find.orbit.seed.launch.speed.abs()
      <= F64(@speeds.fastest) / 100.0
  }

pub fn Gallery.new(notch: Notch, speeds: Speeds) -> Gallery { Gallery { notch, speeds } }

fn belongs(orbit: Orbit, notch: Notch, speeds: Speeds) -> Bool {
  orbit.worlds == Worlds.at(notch) and speeds.has(orbit.seed.launch.speed)
}

pub fn Gallery.add(edit self, take batch: Batch) {
  claim @finds.size >= old @finds.size
  claim every at in 0..old @finds.size { identical(@finds[at], (old @finds)[at]) }

  @spots_tried += 1
  @tally.add(batch.tally)
  for find in take batch.finds {
    if belongs(find.orbit, @notch, @speeds) and not @finds.any(it => are_alike(it, find)) {
      @finds.push(Frozen.of(find))
    }
  }
}

// The positions of the finds that have this shape, in the order that they were found.
pub fn Gallery.shelf(self, shape: Shape) -> List<Int> {
  claim result == range_list(0, @finds.size).filter(at => @finds[at].look.shape == shape)

  var positions = List<Int>()
  for at, find in @finds {
    if find.look.shape == shape { positions.push(at) }
  }

  positions
}

// Closed paths come in families that change smoothly, so a search finds many near copies of each.
fn are_alike(a: Find, b: Find) -> Bool {
  (one, other) = (a.look.bounds, b.look.bounds)
  leeway = 0.15 * max(one.size(), other.size())
  are_of_a_kind(a, b)
    and (one.left - other.left).abs() < leeway
    and (one.right - other.right).abs() < leeway
    and (one.top - other.top).abs() < leeway
}

fn are_of_a_kind(a: Find, b: Find) -> Bool {
  if a.look.shape != b.look.shape { return false }

  // One braided ring looks much like another, however many strands it has.
  if a.look.shape == :ring {
    return (a.look.spins.abs() == 1) == (b.look.spins.abs() == 1)
  }

  a.look.lobes == b.look.lobes and a.look.spins == b.look.spins and a.orbit.winds_like(b.orbit)
}

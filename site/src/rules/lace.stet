// The paths of a print, all woven for one setting of the dial.
import ./orbit { Seed, close }
import ./path_id { PathId }
import ./ribbon { Ribbon, ThreadCount, all_miss, weave }
import ./shape { Bounds, Look }
import ./worlds { Notch, World, Worlds }

// A layer to weave, with its launch for the notch in question.
pub data Order { origin: PathId, seed: Seed, threads: ThreadCount }

// `look` is the middle thread's, and `bounds` holds them all.
pub type Strand {
  pub readonly order: Order,
  pub readonly ribbon: Ribbon,
  pub readonly look: Look,
  pub readonly bounds: Bounds,
}
  // It's the path that was ordered, with no more threads than were asked for.
  claim identical(@ribbon.middle.seed, @order.seed) and @ribbon.sides.size < @order.threads

pub type Lace { pub readonly notch: Notch, pub readonly strands: List<Frozen<Strand>> = [] }
  // While the dial turns, paths for one pair of masses are never shown with another's worlds.
  claim every strand in @strands { strand.ribbon.middle.worlds == Worlds.at(@notch) }

pub fn Lace.new(notch: Notch) -> Lace { Lace { notch } }

// This is the slow part. It gives none if the order's launch doesn't close at this notch.
pub fn Strand.weave(notch: Notch, order: Order) -> Strand? {
  claim (result is none) == (close(Worlds.at(notch), order.seed) is none)
  claim if result is some(strand) {
    identical(strand.order, order) and identical(strand.ribbon.middle.worlds, Worlds.at(notch))
  }

  ribbon = try weave(Worlds.at(notch), order.seed, order.threads)
  look = Look.of(ribbon.middle)
  Strand { order, ribbon, look, bounds: bounds_of(ribbon, look) }
}

fn bounds_of(ribbon: Ribbon, look: Look) -> Bounds {
  var bounds = look.bounds
  for thread in ribbon.sides { bounds = bounds.join(Bounds.of(thread.flight.points)) }
  bounds
}

fn Strand.clear_of(self, worlds: Worlds) -> Strand? {
  claim (result is none) == (@ribbon.clear_of(worlds) is none)
  claim if result is some(strand) {
    identical(strand.order, @order) and identical(some(strand.ribbon), @ribbon.clear_of(worlds))
  }

  ribbon = try @ribbon.clear_of(worlds)
  Strand { ..self, ribbon, bounds: bounds_of(ribbon, @look) }
}

pub fn Lace.add(edit self, strand: Frozen<Strand>) {
  claim @notch == old @notch
  claim if strand.ribbon.middle.worlds == Worlds.at(@notch) {
    identical(@strands, old @strands + [strand])
  }

  if strand.ribbon.middle.worlds == Worlds.at(@notch) { @strands.push(strand) }
}

// What's left of the lace among these larger worlds.
pub fn Lace.clear_of(self, worlds: Worlds) -> Lace {
  claim result.notch == @notch
  claim every strand in result.strands { all_miss(strand.ribbon, worlds) }

  // Nothing is left out that there's room for, and nothing is added.
  claim result.strands.size == @strands.count(it => it.ribbon.clear_of(worlds) is not none)
  claim every whole in @strands {
    whole.ribbon.clear_of(worlds) is none
      or any kept in result.strands { identical(some(kept.ribbon), whole.ribbon.clear_of(worlds)) }
  }

  claim every kept in result.strands {
    any whole in @strands {
      identical(kept.order, whole.order)
        and identical(some(kept.ribbon), whole.ribbon.clear_of(worlds))
    }
  }

  Lace { notch: @notch, strands: @strands.filter_map(it => Frozen.of(try it.clear_of(worlds))) }
}

pub fn Lace.strand(self, origin: PathId) -> Frozen<Strand>? {
  claim (result is none) == every strand in @strands { strand.order.origin != origin }
  claim if result is some(strand) { strand.order.origin == origin }

  @strands.first_where(it => it.order.origin == origin)
}

pub fn Lace.thread_count(self) -> Int { @strands.sum(strand => strand.ribbon.thread_count()) }

// A picture reaches this far beyond each world's center.
const world_margin = 0.1

// A world keeps the room round it as it grows, and its growth is how much longer its radius is.
pub fn bounds_of_worlds(ember_growth: F64 = 0.0, pearl_growth: F64 = 0.0) -> Bounds {
  Bounds {
    left: World.ember.x - world_margin - ember_growth,
    right: World.pearl.x + world_margin + pearl_growth,
    top: world_margin + ember_growth,
  }
}

// What a picture has to take in: both worlds and every thread.
pub fn Lace.bounds(self) -> Bounds {
  if @strands.is_empty() { return Bounds { left: -1.3, right: 1.7, top: 1.5 } }
  var bounds = bounds_of_worlds()
  for strand in @strands { bounds = bounds.join(strand.bounds) }
  bounds
}

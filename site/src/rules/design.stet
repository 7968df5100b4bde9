// What someone has chosen for her print. It's saved, and holds launches and not paths, so whatever
// is read back is flown and checked again before it's drawn.
import json { Json }
import ./family { Family }
import ./flight { Launch }
import ./orbit { Seed, tolerance }
import ./ribbon { ThreadCount }
import ./shape { Look }
import ./track { Track, follow }
import ./worlds { Notch, WorldSize, own_size }

pub table Ink | title: Str | color: Literal {
  gold        | "Gold"     | "#ffb347"
  sky         | "Sky"      | "#4db5ff"
  rose        | "Rose"     | "#ff5c93"
  violet      | "Violet"   | "#9a7bff"
  mint        | "Mint"     | "#46e0b4"
  coral       | "Coral"    | "#ff7550"
  lime        | "Lime"     | "#bfe35a"
  frost       | "Frost"    | "#d5e2ff"
}

// A path as it was found: the notch of the dial, and the launch that closed there.
pub data Origin { notch: Notch, seed: Seed }

pub fn Origin.key(self) -> Text {
  "{@notch} {@seed.launch.x} {@seed.launch.speed} {@seed.period}"
}

// A search with other speeds finds the same path again, but for the last digits of its launch.
pub fn Origin.is_same_path(self, other: Origin) -> Bool {
  if self == other { return true }
  @notch == other.notch
    and (@seed.launch.x - other.seed.launch.x).abs() <= tolerance
    and (@seed.launch.speed - other.seed.launch.speed).abs() <= tolerance
    and (@seed.period - other.seed.period).abs() <= tolerance
}

// Where a Size slider stands: the path that its stops are worked out from, and the stop's number.
pub data Setting { start: Origin, stop: Int }

// The stop's own launch and name are kept too, so that a layer needn't wait for its slider.
// `before` is what the layer had before it was slid at these masses, and what it had before that.
// It's empty if that's no longer known.
pub data Slide { setting: Setting, seed: Seed, name: Text, before: List<Earlier> = [] }

pub type Earlier = unslid | slid(setting: Setting, seed: Seed, name: Text)

// `origin` and `name` are those of the path that was picked, wherever it has been slid to.
pub data Layer { origin: Origin, name: Text, ink: Ink, threads: ThreadCount, slide: Slide? = none }

// The path that the layer follows the dial from.
pub fn Layer.path(self) -> Origin {
  slide = @slide else return @origin
  Origin { notch: slide.setting.start.notch, seed: slide.seed }
}

// The launch of its bright thread. `track` is that of its path, if that has been followed yet.
pub fn Layer.seed_at(self, notch: Notch, track: Track?) -> Seed? {
  if @path().notch == notch { @path().seed } else { track?.at(notch) }
}

// Where the layer was last slid, its slider is as she left it. At other masses, that starts afresh
// from the path that's shown.
pub fn Layer.setting_at(self, notch: Notch, track: Track?) -> Setting? {
  if @slide is some(slide) and slide.setting.start.notch == notch { return slide.setting }
  Setting { start: Origin { notch, seed: try @seed_at(notch, track) }, stop: 0 }
}

// The `before` of a slide at these masses. It has at most two items, so that the saved design
// doesn't keep growing.
fn Layer.before_sliding_at(self, notch: Notch) -> List<Earlier> {
  slide = @slide else return [:unslid]
  if slide.setting.start.notch == notch { return slide.before }
  latest = Earlier.slid(slide.setting, slide.seed, slide.name)
  if slide.before.first() is some(older) { [latest, older] } else { [latest] }
}

// The slide that a layer is left with when one with this `before` is undone.
fn undone(before: [Earlier]) -> Slide? {
  require not before.is_empty()

  :slid(setting, seed, name) = before[0] else return none
  Slide { setting, seed, name, before: before[1..] }
}

// `family` has the stops for the setting's start. Stop 0 undoes the slide. It wouldn't do to follow
// the dial from that stop's path, which needn't lead back the way that it came.
pub fn Layer.slide_to(self, setting: Setting, family: Family) -> Slide? {
  require family.first() <= setting.stop <= family.last()

  before = @before_sliding_at(setting.start.notch)
  if setting.stop == 0 and not before.is_empty() { return undone(before) }
  if setting == (Setting { start: @origin, stop: 0 }) { return none }
  stop = family.at(setting.stop)
  Slide { setting, seed: stop.seed, name: stop.name, before }
}

// The path that undoing its slide would return it to, if that's for other masses.
pub fn Layer.earlier_path(self) -> Origin? {
  before = (try @slide).before
  if before.is_empty() { return none }
  path = Layer { ..self, slide: undone(before) }.path()
  if path.notch == @path().notch { none } else { path }
}

// Where a layer was slid, it has that stop's path, and its slider has the same start and stop,
// whatever it had before and wherever the dial has been. So its stops are worked out the same
// again. A slide that's undone is left to `slides_back`.
pub proof fn stays_as_slid(layer: Layer, setting: Setting, family: Family, track: Track?) {
  require family.first() <= setting.stop <= family.last()
  require setting.stop != 0 or layer.before_sliding_at(setting.start.notch).is_empty()

  spec slid = Layer { ..layer, slide: layer.slide_to(setting, family) }
  spec notch = setting.start.notch
  claim if setting == (Setting { start: layer.origin, stop: 0 }) {
    identical(slid.seed_at(notch, track), some(layer.origin.seed))
      and slid.setting_at(notch, track) == some(setting)
  } else {
    identical(slid.seed_at(notch, track), some(family.at(setting.stop).seed))
      and identical(slid.setting_at(notch, track), some(setting))
  }
}

// They follow the dial from the same path, so they have the same arc, and the same path at every
// notch. They also have the same name, the same slider and the same need for Reset.
spec fn are_alike(a: Layer, b: Layer) -> Bool {
  identical(a.path(), b.path())
    and identical(a.slide?.setting, b.slide?.setting)
    and identical(a.slide?.name, b.slide?.name)
}

spec fn moved(layer: Layer, start: Origin, stop: Int, family: Family) -> Layer {
  require family.first() <= stop <= family.last()

  Layer { ..layer, slide: layer.slide_to(Setting { start, stop }, family) }
}

// Trying a Size does no harm. A slider begins at stop 0 wherever its layer wasn't last slid, and
// sliding it away and back leaves the layer as it was, whichever stops it passes on the way.
pub proof fn slides_back(layer: Layer, start: Origin, stop: Int, family: Family) {
  require family.first() <= stop <= family.last()

  spec back = moved(moved(layer, start, stop, family), start, 0, family)
  claim if layer.slide?.setting.start.notch != start.notch { are_alike(back, layer) }
  claim if stop != 0 { are_alike(back, moved(layer, start, 0, family)) }
}

// Slid or not, a layer keeps to its track, so it doesn't leap at the notch where it was slid.
pub proof fn keeps_to_its_track(layer: Layer, notch: Notch) {
  spec track = follow(layer.path().notch, layer.path().seed)
  claim if track is some(it) { identical(layer.seed_at(notch, track), it.at(notch)) }
}

pub const most_layers = 8

// `notch` is where the dial stands until it's turned.
pub type Design {
  pub title: Text,
  pub readonly notch: Notch,
  pub world_size: WorldSize = own_size,
  pub readonly layers: List<Layer>,
}
  claim @layers.size <= most_layers
  // No two layers have the same origin. `add` is stricter, but saved designs only have to keep
  // this.
  // allow(slow-guard): There are at most eight layers.
  claim every later in 0..@layers.size {
    every earlier in 0..later { @layers[earlier].origin != @layers[later].origin }
  }

pub Design is Json

pub fn Design.blank(notch: Notch) -> Design {
  Design { title: "Lace around two worlds", notch, layers: [] }
}

// The layer that was picked as this path, whichever search found it.
pub fn Design.layer(self, origin: Origin) -> read Layer? {
  @layers.first_where(it => it.origin.is_same_path(origin))
}

// A layer for this path, in an ink that isn't in use if there's one left.
pub fn Design.new_layer(self, origin: Origin, look: Look) -> Layer {
  ink = Ink.all.first_where(ink => not @layers.any(it => it.ink == ink)) else Ink.frost

  // An intricate path has no room for many threads.
  Layer { origin, name: look.name(), ink, threads: if look.tangle > 3.0 { 3 } else { 7 } }
}

// Returns false if the print is full, or has this path already.
pub fn Design.add(edit self, layer: Layer) -> Bool {
  claim result
    == old (@layers.size < most_layers
      and not @layers.any(it => it.origin.is_same_path(layer.origin)))
  claim identical(@layers, if result { old @layers + [layer] } else { old @layers })

  if @layers.size == most_layers or @layers.any(it => it.origin.is_same_path(layer.origin)) {
    return false
  }

  @layers.push(layer)
  true
}

// Adds the layer, or gives its ink, threads and slide to the one that has its origin's path.
// Returns false if there's no room.
pub fn Design.put(edit self, layer: Layer) -> Bool {
  claim result
    == old (@layers.size < most_layers or @layers.any(it => it.origin.is_same_path(layer.origin)))
  claim if result {
    any it in @layers {
      identical(it, layer)
        or (it.origin.is_same_path(layer.origin)
          and it.ink == layer.ink
          and it.threads == layer.threads
          and identical(it.slide, layer.slide))
    }
  }

  claim @layers.size >= old @layers.size
  claim every i, it in old @layers {
    it.origin.is_same_path(layer.origin) or identical(@layers[i], it)
  }

  at = @layers.find_where(it => it.origin.is_same_path(layer.origin)) else return @add(layer)
  @layers[at].ink = layer.ink
  @layers[at].threads = layer.threads
  @layers[at].slide = layer.slide
  true
}

pub fn Design.remove(edit self, origin: Origin) {
  claim identical(@layers, (old @layers).filter(it => it.origin != origin))

  if @layers.find_where(it => it.origin == origin) is some(at) { _ = @layers.remove(at) }
}

pub fn Design.restyle(edit self, origin: Origin, ink: Ink, threads: ThreadCount) {
  claim @layers.size == old @layers.size
  claim every i, layer in old @layers {
    identical(
      @layers[i],
      if layer.origin == origin { Layer { ..layer, ink, threads } } else { layer },
    )
  }

  at = @layers.find_where(it => it.origin == origin) else return
  @layers[at].ink = ink
  @layers[at].threads = threads
}

pub fn Design.set_slide(edit self, origin: Origin, slide: Slide?) {
  claim @layers.size == old @layers.size
  claim every i, layer in old @layers {
    identical(@layers[i], if layer.origin == origin { Layer { ..layer, slide } } else { layer })
  }

  at = @layers.find_where(it => it.origin == origin) else return
  @layers[at].slide = slide
}

// The print that a first visit begins with.
pub fn Design.starter() -> Design {
  var design = Design.blank(100)
  for layer in starter_layers { _ = design.add(layer) }
  design
}

const starter_layers: List<Layer> = [
  starter_layer("4 petals", :gold, 9, -0.575, -0.3979363090646965, 6.33930380638487),
  starter_layer("4 petals", :violet, 11, -1.45, 1.0137586881952312, 18.66026776743101),
  starter_layer("Bean", :sky, 13, 0.55, 1.091214385686648, 5.872700118801458),
  starter_layer("Bean", :rose, 9, -0.575, -0.9885470954338244, 6.22513595411155),
]

fn starter_layer(
  name: Str,
  ink: Ink,
  threads: ThreadCount,
  x: F64,
  speed: F64,
  period: F64,
) -> Layer {
  Layer {
    origin: Origin { notch: 100, seed: Seed { launch: Launch { x, speed }, period } },
    name,
    ink,
    threads,
  }
}

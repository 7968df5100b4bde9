// One layer of a print: the path that was picked, how it's drawn, and where it has been slid to.
import ./family { Family }
import ./ink { Ink }
import ./orbit { Seed }
import ./path_id { PathId }
import ./ribbon { ThreadCount }
import ./slide { Before, Setting, Slide }
import ./track { Track, follow }
import ./worlds { Notch }

// `origin` and `name` are those of the path that was picked, wherever it has been slid to.
pub data Layer { origin: PathId, name: Text, ink: Ink, threads: ThreadCount, slide: Slide? = none }

// The path that the layer follows the dial from.
pub fn Layer.path(self) -> PathId { @slide?.path() else @origin }

// The launch of its bright thread. `track` is that of its path, if that has been followed yet.
pub fn Layer.seed_at(self, notch: Notch, track: Track?) -> Seed? {
  if @path().notch == notch { @path().seed } else { track?.at(notch) }
}

// Where the layer was last slid, its slider is as she left it. At other masses, that starts afresh
// from the path that's shown.
pub fn Layer.setting_at(self, notch: Notch, track: Track?) -> Setting? {
  if @slide is some(slide) and slide.notch() == notch { return slide.setting }
  Setting { start: PathId { notch, seed: try @seed_at(notch, track) }, stop: 0 }
}

// All the moves of a slider at one notch are one slide, so they share what came before it.
fn Layer.before_sliding_at(self, notch: Notch) -> Before {
  slide = @slide else return :unslid
  if slide.notch() == notch { slide.before } else { slide.remembered() }
}

// `family` has the stops for the setting's start. Stop 0 undoes the slide. It wouldn't do to follow
// the dial from that stop's path, which needn't lead back the way that it came.
pub fn Layer.slide_to(self, setting: Setting, family: Family) -> Slide? {
  require family.first() <= setting.stop <= family.last()

  before = @before_sliding_at(setting.start.notch)
  if setting.stop == 0 {
    match before {
      :unslid => return none
      :slid(earlier) => return earlier

      // With nothing to go back to, it stays slid. But if this is the very path that was picked,
      // Reset would have nothing to do, so the slide goes.
      :forgotten => if setting.start == @origin { return none }
    }
  }

  stop = family.at(setting.stop)
  Slide { setting, seed: stop.seed, name: stop.name, before }
}

// The path that undoing its slide would return it to, if that's for other masses.
pub fn Layer.earlier_path(self) -> PathId? {
  path = match (try @slide).before {
    :unslid => @origin
    :slid(earlier) => earlier.path()
    :forgotten => return none
  }

  if path.notch == @path().notch { none } else { path }
}

// Where a layer was slid, it has that stop's path, and its slider has the same start and stop,
// whatever it had before and wherever the dial has been. So its stops are worked out the same
// again. A slide that's undone is left to `slides_back`.
pub proof fn stays_as_slid(layer: Layer, setting: Setting, family: Family, track: Track?) {
  require family.first() <= setting.stop <= family.last()
  require setting.stop != 0 or layer.before_sliding_at(setting.start.notch) is :forgotten

  spec slid = Layer { ..layer, slide: layer.slide_to(setting, family) }
  spec notch = setting.start.notch
  claim if setting == (Setting { start: layer.origin, stop: 0 }) {
    identical(slid.seed_at(notch, track), some(layer.origin.seed))
      and slid.setting_at(notch, track) == some(setting)
  } else {
    identical(slid.seed_at(notch, track), some(family.at(setting.stop).seed))
      and identical(slid.setting_at(notch, track), some(setting))
  }
}

// They follow the dial from the same path, so they have the same arc, and the same path at every
// notch. They also have the same name, the same slider and the same need for Reset.
spec fn are_alike(a: Layer, b: Layer) -> Bool {
  identical(a.path(), b.path())
    and identical(a.slide?.setting, b.slide?.setting)
    and identical(a.slide?.name, b.slide?.name)
}

spec fn moved(layer: Layer, start: PathId, stop: Int, family: Family) -> Layer {
  require family.first() <= stop <= family.last()

  Layer { ..layer, slide: layer.slide_to(Setting { start, stop }, family) }
}

// Trying a Size does no harm. A slider begins at stop 0 wherever its layer wasn't last slid, and
// sliding it away and back leaves the layer as it was, whichever stops it passes on the way.
pub proof fn slides_back(layer: Layer, start: PathId, stop: Int, family: Family) {
  require family.first() <= stop <= family.last()

  spec back = moved(moved(layer, start, stop, family), start, 0, family)
  claim if layer.slide?.setting.start.notch != start.notch { are_alike(back, layer) }
  claim if stop != 0 { are_alike(back, moved(layer, start, 0, family)) }
}

// Slid or not, a layer keeps to its track, so it doesn't leap at the notch where it was slid.
pub proof fn keeps_to_its_track(layer: Layer, notch: Notch) {
  spec track = follow(layer.path().notch, layer.path().seed)
  claim if track is some(it) { identical(layer.seed_at(notch, track), it.at(notch)) }
}

// The layers' Size sliders. Their stops are worked out whenever the dial comes to rest.
import worker
import ./knob
import ./studio
import ./tracker
import ./workers
import ../rules/family { Family }
import ../rules/layer { Layer }
import ../rules/path_id { PathId }
import ../rules/slide { Setting }
import ../rules/worlds { Notch, Worlds }

// Each family, by the key of its starting path. It's none for a saved launch that doesn't close.
var families = Map<Text, Family?>()

// Where a slider was moved to before its stops were known, by the key of its layer's origin.
var wishes = Map<Text, Int>()

fn setting_of(layer: Layer) -> Setting? { layer.setting_at(studio.notch, tracker.track_of(layer)) }

pub fn family_of(layer: Layer) -> Family? { try @families.get((try setting_of(layer)).start.key()) }

pub fn is_worked_out(layer: Layer) -> Bool {
  setting_of(layer) is some(setting) and @families.has(setting.start.key())
}

pub fn stop_of(layer: Layer) -> Int {
  @wishes.get(layer.origin.key()) else setting_of(layer)?.stop else 0
}

// A slider can be moved before its stops are known, which they never are while the dial turns by
// itself. The layer then follows as soon as they are.
pub fn slide(origin: PathId, stop: Int) {
  knob.stop_sweep()
  @wishes[origin.key()] = stop
}

pub fn reset(origin: PathId) {
  _ = @wishes.swap_remove(origin.key())
  studio.set_slide(origin, none)
}

// A layer that's removed takes its wish along, so that Undo can bring both back.
pub data Wish { notch: Notch, stop: Int }

pub fn wish_of(layer: Layer) -> Wish? {
  Wish { notch: studio.notch, stop: try @wishes.get(layer.origin.key()) }
}

pub fn restore_wish(origin: PathId, wish: Wish?) {
  _ = @wishes.swap_remove(origin.key())
  if wish is some(it) and it.notch == studio.notch { @wishes[origin.key()] = it.stop }
}

// Stop 0 may undo a slide, and the layer would vanish if its earlier path had no track yet.
fn can_follow(layer: Layer) -> Bool {
  wish = @wishes.get(layer.origin.key()) else return false
  if family_of(layer) is none { return false }
  wish != 0 or layer.earlier_path() is not some(path) or tracker.is_followed(path)
}

// Nothing else moves a layer to its slider's stop, so it doesn't matter what arrives last.
task grant_wishes {
  loop {
    await until studio.design.layers.any(layer => can_follow(layer))
    for layer in studio.design.layers.filter(layer => can_follow(layer)) { grant_wish(layer) }
  }
}

fn grant_wish(layer: Layer) {
  wish = @wishes.swap_remove(layer.origin.key()) else return
  from = setting_of(layer) else return
  family = family_of(layer) else return
  to = Setting { ..from, stop: wish.clamp(family.first(), family.last()) }
  if to != from { studio.set_slide(layer.origin, layer.slide_to(to, family)) }
}

live layer_keys = studio.design.layers.map(layer => layer.origin.key())

// A path that's picked again starts afresh, whichever tab removed it.
task forget_removed {
  restart on @layer_keys

  keys = copy @layer_keys
  @wishes.retain((key, _) => keys.has(key))
}

// A stop's number means nothing at other masses.
task forget_wishes {
  restart on studio.notch

  @wishes.clear()
}

// A slider that has been moved comes first, and then the shortest lap, which is the quickest.
live next_start = studio.design.layers
  .filter(layer => not is_worked_out(layer))
  .sorted_by(layer => (not @wishes.has(layer.origin.key()), layer.path().seed.period))
  .filter_map(layer => setting_of(layer)?.start)
  .first()

// This takes one family at a time, to leave the other workers free for weaving.
task work_out_stops {
  run while not knob.is_sweeping and not workers.are_lost
  restart on studio.notch

  await sleep(rest_before_work)
  loop {
    await until @next_start is not none
    start = copy @next_start else continue
    family = await worker.run(() => Family.of(Worlds.at(start.notch), start.seed))
      else return workers.lose()
    keys = studio.design.layers.flat_map(layer => starts_to_keep(layer)).map(it => it.key())
    @families.retain((key, _) => keys.has(key))
    @families[start.key()] = family
  }
}

// A dial that's being dragged passes many notches.
const rest_before_work = 200ms

// Besides the stops that are in use, she's likely to come back to those where the layer was picked,
// and where it was last slid.
fn starts_to_keep(layer: Layer) -> List<PathId> {
  [setting_of(layer)?.start, some(layer.origin), layer.slide?.setting.start].filter_map(it => it)
}

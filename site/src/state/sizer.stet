// The layers' Size sliders. Their stops are only worked out once the dial has come to rest, and a
// slider can be moved before that. So every move goes through these steps, in this file's order:
//
// 1. `slide` keeps it as a Wish, which the slider shows at once.
// 2. `work_out_stops` finds the layer's stops, if they aren't known yet.
// 3. `grant_wishes` puts the slide in the design, from which the weaver makes the print.
//
// A wish that's still waiting ends with Reset, a turn of the dial, or its layer's removal.
import worker
import ./knob
import ./studio
import ./tracker
import ./workers
import ../rules/family { Family }
import ../rules/layer { Layer }
import ../rules/path_id { PathId }
import ../rules/slide { Setting }
import ../rules/worlds { Notch, Worlds }

// Where a slider was moved to, and the notch that the dial was at.
pub data Wish { notch: Notch, stop: Int }

// By the key of the layer's origin.
var wishes = Map<Text, Wish>()

pub fn wish_of(layer: Layer) -> Wish? { @wishes.get(layer.origin.key()) }

// Replaces the layer's wish. Undo uses this too, to bring one back with its layer.
pub fn set_wish(origin: PathId, wish: Wish?) {
  if wish is some(it) and is_current(origin.key(), it) {
    @wishes[origin.key()] = it
  } else {
    _ = @wishes.swap_remove(origin.key())
  }
}

// The stops are never known while the dial turns by itself, so this stops it.
pub fn slide(origin: PathId, stop: Int) {
  knob.stop_sweep()
  set_wish(origin, Wish { notch: studio.notch, stop })
}

pub fn reset(origin: PathId) {
  set_wish(origin, none)
  studio.set_slide(origin, none)
}

// The stop that the layer's slider shows.
pub fn stop_of(layer: Layer) -> Int { wish_of(layer)?.stop else setting_of(layer)?.stop else 0 }

live layer_keys = studio.design.layers.map(layer => layer.origin.key())

// A stop's number means nothing at other masses. And a path that's picked again starts afresh,
// whichever tab removed it.
fn is_current(key: Str, wish: Wish) -> Bool { wish.notch == studio.notch and @layer_keys.has(key) }

task forget_stale_wishes {
  restart on studio.notch, @layer_keys

  @wishes.retain((key, wish) => is_current(key, wish))
}

// Each family, by the key of its starting path. It's none for a saved launch that doesn't close.
var families = Map<Text, Family?>()

fn setting_of(layer: Layer) -> Setting? { layer.setting_at(studio.notch, tracker.track_of(layer)) }

pub fn family_of(layer: Layer) -> Family? { try @families.get((try setting_of(layer)).start.key()) }

pub fn is_worked_out(layer: Layer) -> Bool {
  setting_of(layer) is some(setting) and @families.has(setting.start.key())
}

// A slider that has been moved comes first, and then the shortest lap, which is the quickest.
live next_start = studio.design.layers
  .filter(layer => not is_worked_out(layer))
  .sorted_by(layer => (wish_of(layer) is none, layer.path().seed.period))
  .filter_map(layer => setting_of(layer)?.start)
  .first()

// This takes one family at a time, to leave the other workers free for weaving.
task work_out_stops {
  run while not knob.is_sweeping and not workers.are_lost
  restart on studio.notch

  await sleep(rest_before_work)
  loop {
    await until @next_start is not none
    start = copy @next_start else continue
    family = await worker.run(() => Family.of(Worlds.at(start.notch), start.seed))
      else return workers.lose()
    keys = studio.design.layers.flat_map(layer => starts_to_keep(layer)).map(it => it.key())
    @families.retain((key, _) => keys.has(key))
    @families[start.key()] = family
  }
}

// A dial that's being dragged passes many notches.
const rest_before_work = 200ms

// Besides the stops that are in use, she's likely to come back to those where the layer was picked,
// and where it was last slid.
fn starts_to_keep(layer: Layer) -> List<PathId> {
  [setting_of(layer)?.start, some(layer.origin), layer.slide?.setting.start].filter_map(it => it)
}

// Nothing else moves a layer to its slider's stop, so it doesn't matter what arrives last.
task grant_wishes {
  loop {
    await until studio.design.layers.any(layer => can_grant_wish(layer))
    for layer in studio.design.layers.filter(layer => can_grant_wish(layer)) { grant_wish(layer) }
  }
}

fn can_grant_wish(layer: Layer) -> Bool {
  wish = wish_of(layer) else return false
  if family_of(layer) is none { return false }

  // Stop 0 may undo a slide, and the layer would vanish if its earlier path had no track yet.
  if wish.stop == 0 and layer.earlier_path() is some(path) { return tracker.is_followed(path) }
  true
}

fn grant_wish(layer: Layer) {
  wish = copy wish_of(layer) else return
  set_wish(layer.origin, none)
  from = setting_of(layer) else return
  family = family_of(layer) else return
  to = Setting { ..from, stop: wish.stop.clamp(family.first(), family.last()) }
  if to != from { studio.set_slide(layer.origin, layer.slide_to(to, family)) }
}

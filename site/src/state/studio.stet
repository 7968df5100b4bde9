// The print that's being made: its design, and the lace that's woven from that.
import storage
import worker
import widgets/toasts
import ./sizer { Wish }
import ../rules/design { most_layers }
import ../rules/ink { Ink }
import ../rules/lace { Lace, Order, Strand }
import ../rules/layer { Layer }
import ../rules/path_id { PathId }
import ../rules/ribbon { ThreadCount }
import ../rules/scene { Scene }
import ../rules/shape { Look }
import ../rules/slide { Slide }
import ../rules/starter { starter_design }
import ../rules/track { Track, follow }
import ../rules/worlds { Notch, WorldSize }

live saved = storage.slot("design", starter_design())

pub live design = @saved.value

// A dial that's turning is saved many times a second, and a browser has no lock on its storage. If
// that saved the design too, it would sometimes erase a change that another window had just made.
live saved_notch = storage.slot<Notch?>("notch", none)

pub live notch = @saved_notch.value else @design.notch

// This lags a little behind the design, while a worker weaves the next.
pub var lace = Lace(@notch)

// This goes up with each new lace, so that a painter needn't compare every point of two.
pub var lace_version = 0

pub live world_size = @design.world_size

// This is what's drawn. The lace itself stays whole, so shrinking the worlds brings it all back.
pub live scene = Scene(@lace, @world_size)

// The page does all its flying in workers, so it can do little without them.
pub var has_lost_workers = false

pub fn lose_workers() { @has_lost_workers = true }

pub fn set_notch(to: Notch) {
  if to != @notch { @saved_notch.set(to) }
}

pub fn set_title(to: Str) { @saved.change(it => it.title = to) }

pub fn set_world_size(to: WorldSize) { @saved.change(it => it.world_size = to) }

// Puts a path in the print, or takes it out if it's there.
pub fn toggle_layer(origin: PathId, look: Look) {
  if copy @design.layer(origin) is some(layer) {
    return remove_layers([layer], "{name_of(layer)} was removed.")
  }

  if not put_layer(@design.new_layer(origin, look)) {
    toasts.show("A print holds {most_layers} layers. Remove one to make room.", kind: :warning)
  }
}

fn put_layer(layer: Layer) -> Bool { @saved.change(it => it.put(layer)) }

// A layer as she left it.
data Removed { layer: Layer, wish: Wish? }

pub action remove_layers(layers: List<Layer>, notice: Text) {
  overlap if running

  removed = layers.map(layer => Removed { layer, wish: sizer.wish_of(layer) })
  for layer in layers { @saved.change(it => it.remove(layer.origin)) }
  if await toasts.show_with_button(notice, "Undo") { await put_back(removed) }
}

// The print may have filled up since. Nothing else holds the layers that don't fit, so they stay on
// offer until that's dismissed.
fn put_back(removed: List<Removed>) {
  var left_out = List<Removed>()
  for it in removed {
    if put_layer(it.layer) and copy @design.layer(it.layer.origin) is some(layer) {
      sizer.restore_wish(layer.origin, it.wish)
    } else {
      left_out.push(it)
    }
  }

  if left_out.is_empty() { return }
  missing = left_out.size.with_noun("layer isn't", "layers aren't")
  notice = "A print holds {most_layers} layers, so {missing} back yet. Make room, then Undo."
  if await toasts.show_with_button(notice, "Undo", kind: :warning, duration: 0s) {
    await put_back(left_out)
  }
}

pub fn restyle(origin: PathId, ink: Ink, threads: ThreadCount) {
  @saved.change(it => it.restyle(origin, ink, threads))
}

pub fn set_slide(origin: PathId, slide: Slide?) { @saved.change(it => it.set_slide(origin, slide)) }

// A path can change its shape as it's slid or as the dial turns, and its name follows.
pub fn name_of(layer: Layer) -> Text {
  @lace.strand(layer.origin)?.look.name() else layer.slide?.name else layer.name
}

// Each layer's track, by the key of its path. It's none for a saved launch that doesn't close.
var tracks = Map<Text, Track?>()

pub fn is_followed(layer: Layer) -> Bool { @tracks.has(layer.path().key()) }
pub fn track_of(layer: Layer) -> Track? { try @tracks.get(layer.path().key()) }

live unfollowed = @design.layers.filter(layer => not is_followed(layer)).map(layer => layer.path())

// A drag can undo a slide on its way, and the layer and its slider would vanish without a track.
live earlier_paths = @design.layers.filter_map(layer => layer.earlier_path())

pub fn can_undo_slide(layer: Layer) -> Bool {
  layer.earlier_path() is not some(path) or @tracks.has(path.key())
}

live to_follow = if @unfollowed.is_empty() {
  @earlier_paths.filter(path => not @tracks.has(path.key()))
} else {
  @unfollowed
}

task keep_following {
  loop {
    await until not @to_follow.is_empty() and not @has_lost_workers

    // A drag passes through many paths. The one that was picked is kept for Reset.
    paths = @design.layers.flat_map(layer => [layer.path(), layer.origin]) + @earlier_paths
    @tracks.retain((key, _) => paths.any(path => path.key() == key))
    _ = await all_of(copy @to_follow, path => await follow_path(path))
  }
}

fn follow_path(path: PathId) {
  found = await worker.run(() => follow(path.notch, path.seed)) else return lose_workers()
  @tracks[path.key()] = found
}

data Pattern { notch: Notch, orders: List<Order> }

live pattern = Pattern {
  notch: @notch,
  orders: @design.layers.filter_map(layer => order_for(layer)),
}

var woven: Pattern? = none

pub live is_up_to_date = @woven == @pattern
pub live is_complete = @is_up_to_date and @unfollowed.is_empty()

// A layer has no order where its path can't be followed.
fn order_for(layer: Layer) -> Order? {
  seed = try layer.seed_at(@notch, track_of(layer))
  Order { origin: layer.origin, seed, threads: layer.threads }
}

// A weaving is always finished before the next begins, so the print keeps moving while the dial
// does.
task keep_weaving {
  loop {
    await until not @is_up_to_date
    wanted = copy @pattern
    strands = await all_of(wanted.orders, order => await strand_for(wanted.notch, order))
    var next = Lace(wanted.notch)
    for strand in strands { next.add(strand else continue) }
    @lace = next
    @lace_version += 1
    @woven = wanted
  }
}

fn strand_for(at: Notch, order: Order) -> Frozen<Strand>? {
  if @lace.notch == at and @lace.strand(order.origin) is some(strand) and strand.order == order {
    return strand
  }

  answer = await worker.run(() => Strand.weave(at, order)) else {
    lose_workers()
    return none
  }

  Frozen.of(try answer)
}

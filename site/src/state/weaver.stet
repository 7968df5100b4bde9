// Weaves the design into lace, in workers, whenever it or the dial changes.
import worker
import ./studio
import ./tracker
import ./workers
import ../rules/lace { Lace, Order, Strand }
import ../rules/layer { Layer }
import ../rules/scene { Scene }
import ../rules/worlds { Notch }

// This lags a little behind the design, while a worker weaves the next.
pub var lace = Lace(studio.notch)

// This goes up with each new lace, so that a painter needn't compare every point of two.
pub var lace_version = 0

// This is what's drawn. The lace itself stays whole, so shrinking the worlds brings it all back.
pub live scene = Scene(@lace, studio.world_size)

// A path can change its shape as it's slid or as the dial turns, and its name follows.
pub fn name_of(layer: Layer) -> Text {
  @lace.strand(layer.origin)?.look.name() else layer.slide?.name else layer.name
}

data Pattern { notch: Notch, orders: List<Order> }

live pattern = Pattern {
  notch: studio.notch,
  orders: studio.design.layers.filter_map(layer => order_for(layer)),
}

var woven: Pattern? = none

pub live is_up_to_date = @woven == @pattern
pub live is_complete = @is_up_to_date and tracker.has_followed_every_layer

// A layer has no order where its path can't be followed.
fn order_for(layer: Layer) -> Order? {
  seed = try layer.seed_at(studio.notch, tracker.track_of(layer))
  Order { origin: layer.origin, seed, threads: layer.threads }
}

// A weaving is always finished before the next begins, so the print keeps moving while the dial
// does.
task keep_weaving {
  loop {
    await until not @is_up_to_date
    wanted = copy @pattern
    strands = await all_of(wanted.orders, order => await strand_for(wanted.notch, order))
    var next = Lace(wanted.notch)
    for strand in strands { next.add(strand else continue) }
    @lace = next
    @lace_version += 1
    @woven = wanted
  }
}

fn strand_for(at: Notch, order: Order) -> Frozen<Strand>? {
  if @lace.notch == at and @lace.strand(order.origin) is some(strand) and strand.order == order {
    return strand
  }

  answer = await worker.run(() => Strand.weave(at, order)) else {
    workers.lose()
    return none
  }

  Frozen.of(try answer)
}

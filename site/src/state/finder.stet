// The search. It starts by itself whenever the masses or the speeds come to rest.
import storage
import worker
import ./knob
import ./studio
import ./workers
import ../rules/gallery { Batch, Gallery }
import ../rules/search { Speeds }

const spots_per_round = 35

live saved_speeds = storage.slot("speeds", Speeds { slowest: 0, fastest: 200 })
pub live speeds = @saved_speeds.value

pub fn set_speeds(to: Speeds) {
  if to != @speeds { @saved_speeds.set(to) }
}

// The old gallery stays up until the new search has something to show.
pub var gallery = Gallery(studio.notch, @speeds)
var spots_wanted = spots_per_round

pub live is_stale = @gallery.notch != studio.notch or @gallery.speeds != @speeds
pub live is_done = not @is_stale and @gallery.spots_tried >= @spots_wanted

// How much of this round is done, from 0 to 1.
pub live progress = if @is_stale {
  0.0
} else {
  1.0 - F64(@spots_wanted - @gallery.spots_tried) / F64(spots_per_round)
}

pub fn search_further() {
  if @is_done { @spots_wanted += spots_per_round }
}

task search {
  run while not knob.is_sweeping and not workers.are_lost
  restart on studio.notch, @speeds

  if @is_stale {
    await sleep(400ms)
    batch = await search_spot(0) else return
    @gallery = Gallery(studio.notch, @speeds)
    @spots_wanted = spots_per_round
    @gallery.add(batch)
  }

  loop {
    await until not @is_done
    batch = await search_spot(@gallery.spots_tried) else return
    @gallery.add(batch)
  }
}

fn search_spot(spot: Size) -> Batch? {
  (notch, range) = (studio.notch, @speeds)
  batch = await worker.run(() => Batch.from_spot(notch, spot, range))
  if batch is none { workers.lose() }
  batch
}

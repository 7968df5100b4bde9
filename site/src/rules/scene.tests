import ./lace { Order, Strand }
import ./model { fly_slowly }
import ./orbit { Orbit }
import ./starter { starter_layers }
import ./track { follow }
import ./worlds { Notch, last_notch }

// A first visit's lace, with the dial turned to this notch.
fn starter_at(notch: Notch) -> Lace {
  var lace = Lace(notch)
  for layer in starter_layers {
    seed = follow(100, layer.origin.seed)?.at(notch) else continue
    order = Order { origin: layer.origin, seed, threads: layer.threads }
    lace.add(Frozen.of(Strand.weave(notch, order) else panic("it closes")))
  }

  lace
}

fn threads_of(strand: Strand) -> List<Orbit> { [strand.ribbon.middle] + strand.ribbon.sides }

test "each world's radius is multiplied" {
  for (notch, size, ember, pearl) in [
    (100, 4, 0.070, 0.016), (100, 6, 0.105, 0.024), (100, 16, 0.279, 0.064), (0, 16, 0.280, 0.028),
    (300, 16, 0.222, 0.222),
  ] {
    worlds = Scene(Lace(notch), size).worlds()
    expect worlds.ember_radius.is_near(ember, 0.0005) and worlds.pearl_radius.is_near(pearl, 0.0005)
  }
}

test "as Ember grows, the first print's flowers lose their inner threads, and then all of them" {
  set_time_limit(120s)
  woven = starter_at(100)
  counts = [4, 7, 8, 12, 13, 16].map(
    size => Scene(woven, size).lace.strands.map(it => it.ribbon.thread_count())
  )
  expect counts == [[9, 11, 13, 9], [9, 11, 13, 9], [8, 11, 13, 9], [5, 6, 13, 9], [13, 9], [13, 9]]
}

// The largest multiple of their radii that the worlds could have, by the plain model.
fn room_for_worlds(orbit: Orbit) -> F64 {
  share = orbit.worlds.share
  nearest = fly_slowly(share, orbit.seed.launch.state(), orbit.seed.period).nearest
  min(nearest[0] / (0.07 * (1.0 - share).cbrt()), nearest[1] / (0.07 * share.cbrt()))
}

test "by the plain model, no thread that's shown hits a world, and those left out do or nearly do" {
  set_time_limit(120s)
  woven = starter_at(each(0, 100, 200, 300))
  scenes = List.filled_by(13, i => Scene(woven, 4 + i))
  for strand in woven.strands {
    middle_room = room_for_worlds(strand.ribbon.middle)
    for thread in threads_of(strand) {
      room = min(room_for_worlds(thread), middle_room)
      for scene in scenes {
        times = F64(scene.world_size) / 4.0
        is_shown =
          scene.lace.strands.any(it => threads_of(it).any(shown => shown.seed == thread.seed))
        expect if is_shown { room > times } else { room < 1.05 * times }
      }
    }
  }
}

test "the bounds take in both disks, and are the lace's own at 1×" {
  set_time_limit(120s)
  notch = each(0, 100, last_notch)
  var small = Lace(notch)
  small.add(starter_at(notch).strands[0])
  for lace in [Lace(notch), small] {
    expect Scene(lace, 4).bounds() == lace.bounds()
    for size in 4..=16 {
      scene = Scene(lace, size)
      (bounds, worlds) = (scene.bounds(), scene.worlds())
      expect bounds.left < -worlds.ember_radius and bounds.right > 1.0 + worlds.pearl_radius
      expect bounds.top > max(worlds.ember_radius, worlds.pearl_radius)
    }
  }
}

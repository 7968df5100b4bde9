import ./flight { Launch }
import ./model { expect_true_to_its_label }
import ./samples { Sample }
import ./search { Speeds, search_spot }
import ./strides { distance_to_stride }

test "every thread of a ribbon is a closed path of its own, by the plain model too" {
  sample = each(Sample.all)
  ribbon = weave(Worlds.at(100), sample.seed(), 7) else panic("a sample closes")
  expect ribbon.middle.seed == sample.seed() and ribbon.thread_count() == 7
  for thread in ribbon.sides { expect_true_to_its_label(thread) }
}

test "a ribbon of circles is evenly spaced on both sides" {
  // The ring is about 1.15 wide, so its threads should be 0.016 apart.
  ribbon = weave(Worlds.at(100), Sample.ring.seed(), 5) else panic("a sample closes")
  places = (ribbon.sides + [ribbon.middle]).map(thread => thread.seed.launch.x).sorted()
  expect places[2] == Sample.ring.x
  for i in 1..5 { expect 0.013 < places[i] - places[i - 1] < 0.019 }
}

// Each thread is worked out from the one inside it, so the outermost show a change in any.
test "the threads keep their last digits" {
  ribbon = weave(Worlds.at(100), Sample.bean.seed(), 15) else panic("a sample closes")
  expect ribbon.sides[12].seed.launch == Launch { x: 0.6336395770113471, speed: 0.8691237611749545 }
  expect ribbon.sides[13].seed.launch
    == Launch { x: 0.46599625375989584, speed: 1.3549639126951762 }
}

test "a ribbon of one thread is the path alone" {
  expect weave(Worlds.at(100), Sample.bean.seed(), 1)?.thread_count() == 1
}

test "a ribbon that comes to the end of its family doesn't double back" {
  launch = Launch { x: 0.7152475841800001, speed: -0.17288155765133126 }
  ribbon = weave(Worlds.at(100), Seed { launch, period: 6.3287537537188445 }, 15)
    else panic("a card closes")
  places = (ribbon.sides + [ribbon.middle]).map(thread => thread.seed.launch.x).sorted()
  expect places.size == 5
  for i in 1..places.size { expect places[i] - places[i - 1] > 0.01 }
}

// Somewhere, the first is about a pixel of the download away from all of the second's line.
fn shows_beside(thread: Orbit, other: Orbit) -> Bool {
  line = other.flight.points[..]
  thread.flight.points.any(point => {
    for i in 1..line.size {
      if distance_to_stride(point, line[i - 1], line[i]) < 0.001 { return false }
    }

    true
  })
}

test "every thread that's counted adds a line of its own to the picture" {
  set_time_limit(120s)
  worlds = Worlds.at(each(0, 100, 200, 300))
  orbits = search_spot(worlds, 0, Speeds { slowest: 0, fastest: 200 }).orbits
  var count = 0
  for orbit in orbits {
    ribbon = weave(worlds, orbit.seed, most_threads) else panic("it has just closed")
    threads = ribbon.sides + [ribbon.middle]
    count += threads.size
    for i, thread in threads {
      expect threads[..i].all(other => shows_beside(thread, other))
    }
  }

  // Nor are threads left out to be safe.
  expect orbits.size >= 5 and count >= 13 * orbits.size
}

import ./flight { Launch }
import ./model { expect_true_to_its_label }
import ./samples { Sample }

test "every thread of a ribbon is a closed path of its own, by the plain model too" {
  sample = each(Sample.all)
  ribbon = weave(Worlds.at(100), sample.seed(), 7) else panic("a sample closes")
  expect ribbon.middle.seed == sample.seed() and ribbon.thread_count() == 7
  for thread in ribbon.sides { expect_true_to_its_label(thread) }
}

test "a ribbon of circles is evenly spaced on both sides" {
  // The ring is about 1.15 wide, so its threads should be 0.016 apart.
  ribbon = weave(Worlds.at(100), Sample.ring.seed(), 5) else panic("a sample closes")
  places = (ribbon.sides + [ribbon.middle]).map(thread => thread.seed.launch.x).sorted()
  expect places[2] == Sample.ring.x
  for i in 1..5 { expect 0.013 < places[i] - places[i - 1] < 0.019 }
}

test "a ribbon of one thread is the path alone" {
  expect weave(Worlds.at(100), Sample.bean.seed(), 1)?.thread_count() == 1
}

test "a ribbon that comes to the end of its family doesn't double back" {
  launch = Launch { x: 0.7152475841800001, speed: -0.17288155765133126 }
  ribbon = weave(Worlds.at(100), Seed { launch, period: 6.3287537537188445 }, 15)
    else panic("a card closes")
  places = (ribbon.sides + [ribbon.middle]).map(thread => thread.seed.launch.x).sorted()
  expect places.size == 5
  for i in 1..places.size { expect places[i] - places[i - 1] > 0.01 }
}

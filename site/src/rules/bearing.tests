import ./model { expect_true_to_its_label }
import ./orbit { close }
import ./samples { Sample }

fn bearing_of(sample: Sample) -> Bearing {
  Bearing.of(Worlds.at(100), sample.seed()) else panic("a sample has a family")
}

test "a step leads to another closed path, and a step back returns" {
  sample = each(Sample.all)
  there = bearing_of(sample).step(Worlds.at(100), 0.001) else panic("it's a short step")
  expect_true_to_its_label(close(Worlds.at(100), there.seed()) else panic("it should close"))
  expect (there.spot - bearing_of(sample).spot).length().is_near(0.001, 0.00001)

  back = there.reversed().step(Worlds.at(100), 0.001) else panic("it's a short step")
  expect (back.spot - bearing_of(sample).spot).length() < 0.00001
}

test "the steps go on where a petal's tip curls into a loop" {
  var bearing = bearing_of(:four_petals)
  if bearing.way.x > 0.0 { bearing = bearing.reversed() }

  // The flower is launched from a tip, so its speed there passes through 0.
  for _ in 0..45 {
    bearing = bearing.step(Worlds.at(100), 0.01) else panic("the family goes on")
    expect close(Worlds.at(100), bearing.seed()) is not none
  }

  expect Sample.four_petals.speed < 0.0 and bearing.seed().launch.speed > 0.0
}

test "a stride that's too long to follow the curve is refused" {
  expect bearing_of(:eight).step(Worlds.at(100), 2.0) is none
}

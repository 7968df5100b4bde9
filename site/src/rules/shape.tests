import ./samples { Sample }

test "each sample gets the name that someone looking at it would give" {
  names = Sample.all.map(sample => Look.of(sample.orbit()).name())
  expect names == ["4 petals", "7 petals", "Bean", "Horseshoe", "Wreath", "Knot", "Ring"]
}

test "a lobe is counted once wherever the loop begins, and a ripple isn't one" {
  expect count_lobes([1.0, 2.0, 1.0, 2.0, 1.0, 1.5, 1.0]) == 3
  expect count_lobes([2.0, 1.0, 1.5, 1.0, 2.0]) == 2
  expect count_lobes([1.0, 2.0, 1.99, 2.0, 1.0]) == 1
  expect count_lobes([1.0, 1.01, 1.0]) == 0
}

test "bounds hold every point and its mirror image" {
  points = [(0.5, 0.1), (-0.25, -0.75), (2.0, 0.5)].map(((x, y)) => Point { x, y, time: 0.0 })
  expect Bounds.of(points) == Bounds { left: -0.25, right: 2.0, top: 0.75 }
}

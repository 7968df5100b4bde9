fn along_the_line(places: [F64]) -> List<Point> { places.map(x => Point { x, y: 0.0, time: 0.0 }) }

test "the same points are near in any order" {
  expect are_within(along_the_line([1.0, 2.0, 3.0]), along_the_line([3.0, 2.1, 0.9]), 0.2)
}

test "a part that only one of the paths has keeps them apart" {
  (short, long) = (along_the_line([1.0, 2.0]), along_the_line([1.0, 2.0, 2.3]))
  expect not are_within(short, long, 0.2) and not are_within(long, short, 0.2)
  expect not are_within(short, [], 0.2)
}

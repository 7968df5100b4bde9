import math { tau }

fn polygon(corners: [(F64, F64)]) -> List<Point> {
  corners.map(((x, y)) => Point { x, y, time: 0.0 })
}

fn both(points: [Point]) -> (Int, Int) { (winding(points, :ember), winding(points, :pearl)) }

test "a loop counts for the worlds that it holds, and its direction gives the sign" {
  round_ember = polygon([(0.5, 0.0), (0.0, 0.5), (-0.5, 0.0), (0.0, -0.5)])
  expect both(round_ember) == (1, 0)
  expect both(round_ember.reversed()) == (-1, 0)
  expect both(round_ember + round_ember) == (2, 0)
  expect both(polygon([(2.0, 0.0), (-1.0, 1.0), (-1.0, -1.0)])) == (1, 1)
}

test "a figure of eight goes opposite ways round the two" {
  expect both(polygon([(-0.5, 1.0), (-0.5, -1.0), (1.5, 1.0), (1.5, -1.0)])) == (1, -1)
}

test "touching the line without crossing it isn't a turn" {
  expect both(polygon([(2.0, 0.0), (3.0, 1.0), (-1.0, 1.0)])) == (0, 0)
  expect both([]) == (0, 0)
}

test "it agrees with adding up the angles" (corners: List<(i8, i8)>) {
  // The odd offset keeps every edge from passing exactly through a world's center.
  points = polygon(corners.map(((x, y)) => (F64(x) / 16.0 + 0.0123457, F64(y) / 16.0)))
  for world in World.all {
    var angle = 0.0
    for i, from in points {
      to = points[(i + 1) % points.size]
      (x0, x1) = (from.x - world.x, to.x - world.x)
      if from.y == 0.0 and to.y == 0.0 and x0 * x1 < 0.0 { return }
      angle += (x0 * to.y - from.y * x1).atan2(x0 * x1 + from.y * to.y)
    }

    expect F64(winding(points, world)) == (angle / tau).round()
  }
}

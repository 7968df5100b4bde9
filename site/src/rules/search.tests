import ./model { expect_true_to_its_label }

test "all that a search finds is closed, clear and rightly labeled, by the plain model too" {
  set_time_limit(120s)
  worlds = Worlds.at(each(0, 100, 200, 300))
  var count = 0
  for spot in 0..7 {
    for orbit in search_spot(worlds, spot, Speeds { slowest: 0, fastest: 200 }).orbits {
      expect_true_to_its_label(orbit)
      count += 1
    }
  }

  expect count >= 30
}

test "it finds a backward orbit round the Moon" {
  // At 0.1 from the Moon, a circle takes a speed of 0.35, and the turning view adds about 0.1.
  haul = search_from(Worlds.at(100), 0.9, Speeds { slowest: 40, fastest: 55 })
  expect haul.orbits.any(
    it => it.ember_turns == 0 and it.pearl_turns == -1 and it.seed.period < 2.0
  )
}

test "every path starts at a speed in the range, and both directions are tried" {
  haul = search_from(Worlds.at(100), -0.6, Speeds { slowest: 50, fastest: 190 })
  speeds = haul.orbits.map(orbit => orbit.seed.launch.speed)
  expect speeds.all(speed => 0.5 <= speed.abs() <= 1.9)
  expect speeds.any(speed => speed < 0.0) and speeds.any(speed => speed > 0.0)
  expect haul.tally.launched == 160 and haul.tally.closed == speeds.size
  expect haul.tally.promising >= speeds.size
}

test "launches from inside a world all count as hits" {
  tally = search_from(Worlds.at(100), 0.01, Speeds { slowest: 0, fastest: 100 }).tally
  expect tally == Tally { launched: 160, hit: 160 }
}

import ./samples { Sample }

const any_speed = Speeds { slowest: 0, fastest: 250 }

fn batch(samples: [Sample]) -> Batch {
  finds = samples.map(sample => Find { orbit: sample.orbit(), look: Look.of(sample.orbit()) })
  Batch { finds, tally: Tally { launched: 10, hit: 3, promising: 5, closed: samples.size } }
}

test "a path that's found again is counted, but not shown twice" {
  var gallery = Gallery(100, any_speed)
  gallery.add(batch([:four_petals, :bean]))
  gallery.add(batch([:bean, :seven_petals]))
  expect gallery.shelf(:petals) == [0, 2] and gallery.shelf(:bean) == [1]
  expect gallery.shelf(:horseshoe).is_empty()
  expect gallery.tally == Tally { launched: 20, hit: 6, promising: 10, closed: 4 }
}

test "paths for other masses or other speeds are kept out" {
  var heavier = Gallery(101, any_speed), slower = Gallery(100, Speeds { slowest: 0, fastest: 45 })
  heavier.add(batch([:four_petals]))
  slower.add(batch([:four_petals, :seven_petals]))
  expect heavier.finds.is_empty()
  expect slower.finds.map(find => find.look.name()) == ["4 petals"]
}

test "two rounds of the stretches give petals, beans and horseshoes" {
  var gallery = Gallery(100, Speeds { slowest: 0, fastest: 200 })
  for spot in 0..14 { gallery.add(Batch.from_spot(100, spot, gallery.speeds)) }
  for shape in Shape.all { expect not gallery.shelf(shape).is_empty() }
}

test "the dial passes exactly through each landmark" {
  for landmark in Landmark.all { expect Worlds.at(landmark.notch).share == landmark.share }
}

test "each notch makes Pearl a little heavier" {
  for notch in 1..=last_notch {
    expect 1.01 < Worlds.at(notch).share / Worlds.at(notch - 1).share < 1.03
  }
}

test "a world with an eighth of the other's mass is half as wide" {
  worlds = Worlds(1.0 / 9.0)
  expect (worlds.mass(:ember) / worlds.mass(:pearl)).is_near(8.0, 1e-12)
  expect (worlds.radius(:ember) / worlds.radius(:pearl)).is_near(2.0, 1e-12)
}

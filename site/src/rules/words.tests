import ./samples { Sample }

expect label(Sample.four_petals.orbit()) == "Ember 3↺ · Pearl 0"
expect label(Sample.wreath.orbit()) == "Ember 1↻ · Pearl 2↻"

expect [-24, -1, 0, 1, 130].map(count => turns(count)) == ["24↻", "1↻", "0", "1↺", "130↺"]
expect spoken_turns(-24) == "24 turns clockwise"

expect spoken_label(Sample.eight.orbit())
  == "1 turn counterclockwise round Ember, 1 turn clockwise round Pearl"

expect spoken_label(Sample.horseshoe.orbit()) == "0 turns round Ember, 0 turns round Pearl"

expect [0, 100, 200, 300].map(notch => ratio(notch))
  == ["1047 : 1", "81.3 : 1", "8.22 : 1", "1.00 : 1"]

expect [4, 5, 10, 16].map(size => world_size(size)) == ["1×", "1.25×", "2.5×", "4×"]

expect masses(0) == "Ember 99.905% · Pearl 0.095% · like Sun & Jupiter"
expect masses(250) == "Ember 76.7% · Pearl 23.3%"
expect masses(300) == "Ember 50.0% · Pearl 50.0% · equal twins"

test "each notch reads differently from the one before" {
  for notch in 1..=300 { expect percent(notch, :pearl) != percent(notch - 1, :pearl) }
}

expect [0.0, 1e-6, 2.1e-12, 9.5e-10, 1e-25].map(gap => tiny(gap))
  == ["0", "1 × 10⁻⁶", "3 × 10⁻¹²", "1 × 10⁻⁹", "1 × 10⁻²⁰"]

expect lap_time(Sample.seven_petals.orbit()) == "2.01 of their years"

expect ["For Zoë: 1/2", " ../ ", ""].map(title => file_name(title))
  == ["for-zoë-1-2.png", "lace.png", "lace.png"]

// How the page words its figures.
import math { tau }
import ./family { Family }
import ./orbit { Orbit }
import ./shape { Bounds }
import ./worlds { Landmark, Notch, World, WorldSize, Worlds, times }

// How often a path winds round each world, as in "Ember 3↺ · Pearl 0".
pub fn label(orbit: Orbit) -> Text {
  "Ember {turns(orbit.ember_turns)} · Pearl {turns(orbit.pearl_turns)}"
}

pub fn turns(count: Int) -> Text {
  if count == 0 { "0" } else if count > 0 { "{count}↺" } else { "{-count}↻" }
}

// The same, for a screen reader.
pub fn spoken_label(orbit: Orbit) -> Text {
  "{spoken_turns(orbit.ember_turns)} round Ember, {spoken_turns(orbit.pearl_turns)} round Pearl"
}

fn spoken_turns(count: Int) -> Text {
  way = if count == 0 { "" } else if count > 0 { " counterclockwise" } else { " clockwise" }
  count.abs().with_noun("turn", "turns") + way
}

// A world's part of the whole mass, with enough places to tell each notch from the next.
pub fn percent(notch: Notch, world: World) -> Text {
  worlds = Worlds.at(notch)
  places = if worlds.share < 0.02 { 3 } else if worlds.share < 0.1 { 2 } else { 1 }
  pearl = (100.0 * worlds.share).round_to(places)
  "{(if world == :pearl { pearl } else { 100.0 - pearl }).to_fixed(places)}%"
}

// How Ember's mass compares with Pearl's, as in "81.3 : 1".
pub fn ratio(notch: Notch) -> Text {
  worlds = Worlds.at(notch)
  times = worlds.mass(:ember) / worlds.mass(:pearl)
  "{times.to_fixed(if times >= 100.0 { 0 } else if times >= 10.0 { 1 } else { 2 })} : 1"
}

pub fn masses(notch: Notch) -> Text {
  shares = "Ember {percent(notch, :ember)} · Pearl {percent(notch, :pearl)}"
  landmark = Landmark.all.first_where(it => it.notch == notch) else return shares
  if landmark == :twins { "{shares} · equal twins" } else { "{shares} · like {landmark.title}" }
}

pub fn world_size(size: WorldSize) -> Text { "{times(size)}×" }

// A year is the time that the worlds take to go round each other.
pub fn lap_time(orbit: Orbit) -> Text { "{(orbit.seed.period / tau).to_fixed(2)} of their years" }

pub fn height(bounds: Bounds) -> Text { "{(2.0 * bounds.top).to_fixed(2)} tall" }

// Why a slider ends at this stop. It's empty for a stop that isn't an end.
pub fn slider_end(family: Family, stop: Int) -> Text {
  if stop == family.first() and family.left.hit is some(world) { return would_hit(world) }
  if stop == family.last() and family.right.hit is some(world) { return would_hit(world) }
  if stop == family.first() or stop == family.last() { "It goes no farther" } else { "" }
}

fn would_hit(world: World) -> Text { "It would hit {world.title}" }

// A number below 1, as in "3 × 10⁻¹²". It's rounded up, so a gap never looks smaller than it is.
pub fn tiny(number: F64) -> Text {
  if number == 0.0 { return "0" }
  for places in reverse 1..=20 {
    for digit in 1..=9 {
      if number <= F64.from_decimal(digit, -places) { return "{digit} × 10⁻{superscript(places)}" }
    }
  }

  "1"
}

fn superscript(number: Size) -> Text {
  "{number}".bytes.map(digit => superscript_digits[digit - '0']).join("")
}

const superscript_digits: List<Text> = ["⁰", "¹", "²", "³", "⁴", "⁵", "⁶", "⁷", "⁸", "⁹"]

// The name of a print's file. It keeps the title's letters, in any alphabet, but no punctuation.
pub fn file_name(title: Str) -> Text {
  spaced = title.bytes.map(byte => if byte is 'a'..='z' | 'A'..='Z' | '0'..='9' | 128..=255 {
    byte
  } else {
    ' '
  })

  stem = spaced.utf8_lossy().lower_ascii().words().list().join("-")
  "{if stem.is_empty() { "lace" } else { stem }}.png"
}

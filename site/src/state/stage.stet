// What's shown over the print, and isn't part of it.
import ./weaver
import ../rules/gallery { Find }
import ../rules/lace { Strand }

pub var has_moons = not Window.matches_media("(prefers-reduced-motion: reduce)")

pub fn toggle_moons() { @has_moons = not @has_moons }

// At this rate, the worlds go round each other in about nine seconds.
const time_per_second = 0.7

// How far each layer's moon is through its lap, from 0 to 1, by the key of its origin. With one
// clock for all, a moon would leap about as the dial changed the length of its lap.
pub var laps = Map<Text, F64>()

pub fn time_in_lap(strand: Strand) -> F64 {
  (@laps.get(strand.order.origin.key()) else 0.0) * strand.order.seed.period
}

fn move_moons(time: F64) {
  @laps =
    Map.of(weaver.lace.strands, strand => (strand.order.origin.key(), lap_after(strand, time)))
}

fn lap_after(strand: Strand, time: F64) -> F64 {
  ((time_in_lap(strand) + time) / strand.order.seed.period).floor_mod(1.0)
}

task keep_time {
  run while @has_moons

  var last_frame = await Window.next_frame()
  loop {
    now = await Window.next_frame()

    // A hidden tab gets no frames, so a long gap counts as a short one.
    move_moons(time_per_second * min(now - last_frame, 100.0) / 1000.0)
    last_frame = now
  }
}

// The path whose card is under the pointer, or has the keyboard's focus.
pub var glimpsed: Frozen<Find>? = none

pub fn glimpse(find: Frozen<Find>?) { @glimpsed = find }

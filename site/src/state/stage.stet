// What's shown over the print, and isn't part of it.
import ../rules/gallery { Find }

pub var has_moons = not Window.matches_media("(prefers-reduced-motion: reduce)")

pub fn toggle_moons() { @has_moons = not @has_moons }

// The moons' clock. The worlds go round each other in about nine seconds.
pub var time = 0.0
const time_per_second = 0.7

task keep_time {
  run while @has_moons

  var last_frame = await Window.next_frame()
  loop {
    now = await Window.next_frame()

    // A hidden tab gets no frames, so a long gap counts as a short one.
    @time += time_per_second * min(now - last_frame, 100.0) / 1000.0
    last_frame = now
  }
}

// The path whose card is under the pointer.
pub var glimpsed: Frozen<Find>? = none

pub fn glimpse(find: Frozen<Find>?) { @glimpsed = find }

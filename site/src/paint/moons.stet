// Paints what moves over the print: a moon on each bright thread, and a glimpse of a path from the
// gallery. These are on a canvas of their own, so the print needn't be painted for every frame.
import browser
import ./brush { Pen, fill_circle, fill_glow, trace_orbit }
import ./camera { Camera }
import ./poster
import ../rules/orbit { Orbit }

// A trail shows where the moon has been for this long.
const trail_time = 0.5
const trail_pieces = 30

pub fn paint_moon(pen: Pen, camera: Camera, orbit: Orbit, color: Str, time: F64) {
  moon = orbit.place_at(time)
  var head = moon
  pen.stroke_style = "#fff"
  for i in 1..=trail_pieces {
    age = F64(i) / F64(trail_pieces)
    tail = orbit.place_at(time - age * min(trail_time, orbit.seed.period / 4.0))
    pen.global_alpha = 0.9 * (1.0 - age)
    pen.line_width = 3.6 - 2.0 * age
    pen.begin_path()
    pen.move_to(camera.x(head.x), camera.y(head.y))
    pen.line_to(camera.x(tail.x), camera.y(tail.y))
    pen.stroke()
    head = tail
  }

  pen.global_alpha = 1.0
  fill_glow(pen, camera.x(moon.x), camera.y(moon.y), 20.0, color)
  pen.fill_style = "#fff"
  fill_circle(pen, camera.x(moon.x), camera.y(moon.y), 3.8)
}

pub fn paint_glimpse(pen: Pen, camera: Camera, orbit: Orbit) {
  // A large path is cut off above the caption.
  pen.save()
  pen.begin_path()
  pen.rect(0, 0, poster.width, poster.caption_top)
  pen.clip()
  trace_orbit(pen, camera, orbit)
  for (width, color) in [(7.0, "#04050eb0"), (2.2, "#ffffffe0")] {
    pen.line_width = width
    pen.stroke_style = color
    pen.stroke()
  }

  pen.restore()
}

// The strokes that all of the page's pictures share.
import browser
import math { tau }
import ./camera { Camera }
import ../rules/orbit { Orbit }
import ../rules/worlds { World }

pub type Pen = CanvasRenderingContext2D

// Wipes a canvas and sizes it in pixels, and gives a pen for which it's `units` wide.
pub fn prepare(canvas: HTMLCanvasElement, width: F64, height: F64, units: F64) -> Pen? {
  if F64(canvas.width) != width.round() { canvas.width = width.round() }
  if F64(canvas.height) != height.round() { canvas.height = height.round() }
  pen = try canvas.get_context("2d")
  pen.reset()
  pen.scale(width.round() / units, width.round() / units)
  pen.line_join = :round
  pen
}

// Makes the orbit the pen's path, ready to stroke.
pub fn trace_orbit(pen: Pen, camera: Camera, orbit: Orbit) {
  pen.begin_path()
  for point in orbit.flight.points { pen.line_to(camera.x(point.x), camera.y(point.y)) }
  pen.close_path()
}

pub fn fill_circle(pen: Pen, x: F64, y: F64, radius: F64) {
  pen.begin_path()
  pen.arc(x, y, radius, 0, tau)
  pen.fill()
}

// A soft light, in a color such as "#ffb347", that fades from `core` to nothing at `radius`.
pub fn fill_glow(pen: Pen, x: F64, y: F64, radius: F64, color: Str, core: F64 = 0.0) {
  light = pen.create_radial_gradient(x, y, core, x, y, radius)
  light.add_color_stop(0, "{color}c0")
  light.add_color_stop(0.35, "{color}38")
  light.add_color_stop(1, "{color}00")
  pen.fill_style = light
  fill_circle(pen, x, y, radius)
}

pub table world_color(world: World) -> Str {
  :ember => "#ff9d42"
  :pearl => "#a9d4ff"
}

// Paints the small picture on a card of the gallery. It shows the path beside both worlds. If that
// leaves the path too small to make out, there's a close-up above it.
import browser
import ./brush { Pen, fill_circle, prepare, trace_orbit, world_color }
import ./camera { Camera }
import ../rules/gallery { Find }
import ../rules/orbit { Orbit }
import ../rules/shape { Bounds }
import ../rules/worlds { World, length }

const side = 120.0
const room = side - 14.0
const smallest_clear_size = 62.0

// The close-up is in a round lens, and the whole view is then in a strip along the bottom.
const lens_y = 43.0
const lens_radius = 42.0
const strip_y = 103.0
const strip_height = 30.0

pub fn paint(canvas: HTMLCanvasElement, find: Find) {
  pen = prepare(canvas, 2.0 * side, 2.0 * side, side) else return
  (orbit, bounds) = (find.orbit, find.look.bounds)
  whole = bounds.join(Bounds { left: -0.05, right: 1.05, top: 0.0 })
  camera = Camera.fit(whole, side / 2.0, side / 2.0, room)
  if camera.scale * bounds.size() >= smallest_clear_size { return paint_view(pen, camera, orbit) }

  scale = min(camera.scale, strip_height / (2.0 * bounds.top))
  strip = Camera { ..camera, middle_y: strip_y, scale }
  paint_view(pen, strip, orbit, line_width: 0.7)
  paint_lens(pen, find, strip)
}

fn paint_lens(pen: Pen, find: Find, strip: Camera) {
  bounds = find.look.bounds
  focus = (bounds.left + bounds.right) / 2.0
  pen.line_width = 0.8
  pen.stroke_style = "#59628f"

  // A stalk leads from the lens to the path that it shows.
  pen.begin_path()
  pen.move_to(side / 2.0, lens_y + lens_radius)
  pen.line_to(strip.x(focus), strip.y(bounds.top) - 2.0)
  pen.stroke()

  // The lens has no rim, which could be taken for a path.
  pen.fill_style = "#1d2345"
  fill_circle(pen, side / 2.0, lens_y, lens_radius)
  pen.clip()
  reach = find.orbit.flight.points.map(it => length(it.x - focus, it.y)).max() else return
  scale = (lens_radius - 5.0) / reach
  paint_view(pen, Camera { focus, middle_x: side / 2.0, middle_y: lens_y, scale }, find.orbit)
}

fn paint_view(pen: Pen, camera: Camera, orbit: Orbit, line_width: F64 = 1.0) {
  trace_orbit(pen, camera, orbit)
  for (width, color) in [(4.0, "#7f9cff22"), (1.0, "#dbe4ff")] {
    pen.line_width = width * line_width
    pen.stroke_style = color
    pen.stroke()
  }

  for world in World.all {
    pen.fill_style = world_color(world)
    radius = camera.scale * orbit.worlds.radius(world)
    fill_circle(pen, camera.x(world.x), camera.y(0.0), max(radius, 1.8))
  }
}

// Paints the small picture on a card of the gallery.
import browser
import ./brush { fill_circle, prepare, trace_orbit, world_color }
import ./camera { Camera }
import ../rules/gallery { Find }
import ../rules/worlds { World }

const side = 120.0

pub fn paint(canvas: HTMLCanvasElement, find: Find) {
  pen = prepare(canvas, 2.0 * side, 2.0 * side, side) else return
  camera = Camera.fit(find.look.bounds, side / 2.0, side / 2.0, side - 14.0)
  trace_orbit(pen, camera, find.orbit)
  for (width, color) in [(4.0, "#7f9cff22"), (1.0, "#dbe4ff")] {
    pen.line_width = width
    pen.stroke_style = color
    pen.stroke()
  }

  for world in World.all {
    pen.fill_style = world_color(world)
    radius = camera.scale * find.orbit.worlds.radius(world)
    fill_circle(pen, camera.x(world.x), camera.y(0.0), max(radius, 1.8))
  }
}

// Paints the print. The one on the screen and the one that's downloaded differ only in size.
import browser
import math { tau }
import random
import ./brush { Pen, fill_circle, fill_glow, prepare, trace_orbit, world_color }
import ./camera { Camera }
import ../rules/design { Design }
import ../rules/lace { Lace, Strand }
import ../rules/scene { Scene }
import ../rules/words
import ../rules/worlds { World, Worlds }

// The print is laid out in these units. The lace fills the square at its top.
pub const width = 1000.0
pub const height = 1250.0

// The caption begins this far down. No star or glimpse is painted over it.
pub const caption_top = 980.0

const serif = `"Iowan Old Style", "Palatino Linotype", Palatino, Georgia, "Liberation Serif", serif`
const sans = `system-ui, "Liberation Sans", sans-serif`

pub fn camera_for(scene: Scene) -> Camera { Camera.fit(scene.bounds(), 500.0, 510.0, 860.0) }

// A strand, with the color that its layer has now.
pub data Inked { strand: Frozen<Strand>, color: Text }

// A strand whose layer has just been removed is left out.
pub fn inked(design: Design, lace: Lace) -> List<Inked> {
  claim result.size == design.layers.count(layer => lace.strand(layer.origin) is not none)
  claim every it in result {
    any layer in design.layers {
      layer.origin == it.strand.order.origin and it.color == layer.ink.color
    }
  }

  design.layers.filter_map(layer => Inked {
    strand: try lace.strand(layer.origin),
    color: layer.ink.color,
  })
}

pub fn paint(canvas: HTMLCanvasElement, pixels_wide: F64, design: Design, scene: Scene) {
  claim before paint_caption(_, title, masses) {
    title == design.title and masses == words.masses(scene.lace.notch)
  }

  claim before paint_world(_, _, worlds, _) {
    identical(worlds, Worlds.at(scene.lace.notch).enlarged(scene.world_size))
  }

  claim before paint_legend(_, strands) { identical(strands, inked(design, scene.lace)) }
  claim prepare called
  claim after prepare(_, _, _, _) returned some(_) {
    paint_caption called and paint_legend called and paint_lace called
  }

  claim before paint_lace(_, _, strands) { identical(strands, inked(design, scene.lace)) }

  pen = prepare(canvas, pixels_wide, pixels_wide * height / width, width) else return
  camera = camera_for(scene)
  strands = inked(design, scene.lace)
  pen.fill_rect(0, 0, width, height + 1.0)

  // From here on, light adds up, so the order of the layers makes no difference. It adds more and
  // more slowly, so that a crowded place doesn't burn out to white.
  pen.global_composite_operation = :screen
  paint_lace(pen, camera, strands, width / pixels_wide)
  add_bloom(pen)
  paint_sky(pen, camera, Worlds.at(scene.lace.notch))
  for world in World.all {
    paint_world(pen, camera, scene.worlds(), world, scene.growth(world))
  }

  pen.global_composite_operation = :source_over
  paint_caption(pen, design.title, words.masses(scene.lace.notch))
  paint_legend(pen, strands)
}

fn paint_lace(pen: Pen, camera: Camera, strands: [Inked], pixel: F64) {
  claim paint_strand.calls.size == strands.size
  claim before paint_strand(_, _, it) { identical(strands.get(paint_strand.calls.size), some(it)) }

  for it in strands { paint_strand(pen, camera, it, pixel) }
}

fn paint_strand(pen: Pen, camera: Camera, it: Inked, pixel: F64) {
  claim trace_orbit.calls.size == 1 + it.strand.ribbon.sides.size
  claim before trace_orbit(_, _, orbit) {
    identical(
      orbit,
      it.strand.ribbon.sides.get(trace_orbit.calls.size) else it.strand.ribbon.middle,
    )
  }

  ribbon = it.strand.ribbon
  pen.stroke_style = it.color
  pen.line_width = max(0.8, 0.7 * pixel)

  // The more often a path crosses itself, the less light each thread needs.
  light = min(2.8 / it.strand.look.tangle, 1.0)
  for i, thread in ribbon.sides {
    // The threads fade toward the ribbon's edges.
    pen.global_alpha = light * (0.8 - 0.45 * F64(i / 2 * 2) / F64(ribbon.sides.size))
    trace_orbit(pen, camera, thread)
    pen.stroke()
  }

  pen.global_alpha = 1.0
  pen.line_width = max(1.0 + 0.9 * light, pixel)
  trace_orbit(pen, camera, ribbon.middle)
  pen.stroke()
}

// Lays small, blurred copies of the picture over it. A browser that has no canvas filters still
// gets a blur from the shrinking.
fn add_bloom(pen: Pen) {
  for (across, strength) in [(320.0, 0.5), (64.0, 0.5)] {
    small = OffscreenCanvas(across, across * height / width)
    blurrer = small.get_context("2d") else return
    blurrer.filter = "blur(2px)"
    blurrer.image_smoothing_quality = :high
    blurrer.draw_image(pen.canvas, 0, 0, small.width, small.height)
    pen.global_alpha = strength
    pen.draw_image(small, 0, 0, width, height)
  }

  pen.global_alpha = 1.0
}

// The viewpoint turns about the center of mass, so the stars leave short trails round it.
fn paint_sky(pen: Pen, camera: Camera, worlds: Worlds) {
  night = pen.create_radial_gradient(500, 510, 0, 500, 510, 850)
  night.add_color_stop(0, "#0b0f26")
  night.add_color_stop(1, "#04050e")
  pen.fill_style = night
  pen.fill_rect(0, 0, width, height + 1.0)

  var stars = random.new(7)
  for _ in 0..260 {
    (radius, angle, light) = (760.0 * stars.float().sqrt(), tau * stars.float(), stars.float())
    if camera.y(0.0) + radius * angle.sin() > caption_top { continue }
    pen.stroke_style = "rgb(190 205 255 / {0.05 + 0.3 * light.powi(4)})"
    pen.line_width = 0.7 + 0.6 * light
    pen.begin_path()
    pen.arc(camera.x(worlds.share), camera.y(0.0), radius, angle, angle + 0.012)
    pen.stroke()
  }
}

// A world's disk is as large as the one that a path mustn't hit. Its glow moves out with its rim,
// and gets no deeper, or it would wash out the lace.
fn paint_world(pen: Pen, camera: Camera, worlds: Worlds, world: World, growth: F64) {
  (x, y, radius) = (camera.x(world.x), camera.y(0.0), camera.scale * worlds.radius(world))
  core = camera.scale * growth
  fill_glow(pen, x, y, core + 2.6 * (radius - core) + 10.0, world_color(world), core: core)
  face = pen.create_radial_gradient(x - 0.3 * radius, y - 0.3 * radius, 0, x, y, radius)
  face.add_color_stop(0, "#fff6e8")
  face.add_color_stop(1, world_color(world))
  pen.save()
  pen.global_composite_operation = :source_over
  pen.fill_style = face
  fill_circle(pen, x, y, radius)
  pen.restore()
}

fn paint_caption(pen: Pen, title: Str, masses: Str) {
  claim write.calls.size == 3
  claim before write(_, text) { [title, masses, promise].get(write.calls.size) == text }

  pen.text_align = :center
  pen.font = "italic 46px {serif}"
  write(pen, title, 500.0, 1030.0, "#f3ecdd")
  pen.font = "19px {sans}"
  write(pen, masses, 500.0, 1068.0, "#aab2d5")
  pen.font = "15px {sans}"
  write(pen, promise, 500.0, 1222.0, "#7f88ad")
}

const promise = "Every thread returns to within one millionth, in both position and velocity."

// Up to four lines go in one column, and more go in two.
fn paint_legend(pen: Pen, strands: [Inked]) {
  claim paint_legend_line.calls.size == strands.size
  claim before paint_legend_line(_, it) {
    identical(strands.get(paint_legend_line.calls.size), some(it))
  }

  rows = if strands.size <= 4 { strands.size } else { strands.size.ceil_div(2) }
  pen.font = "17px {sans}"
  pen.text_align = :left
  pen.line_width = 2.5
  for i, it in strands {
    x = if strands.size <= 4 { 345.0 } else { 140.0 + 400.0 * F64(i / rows) }
    y = 1153.0 + 25.0 * (F64(i % rows) - F64(rows - 1) / 2.0)
    paint_legend_line(pen, it, x, y)
  }
}

fn paint_legend_line(pen: Pen, it: Inked, x: F64, y: F64) {
  claim write.calls.size == 2
  claim before write(_, text) {
    text
      == if write.calls.size == 0 {
        it.strand.look.name()
      } else {
        words.label(it.strand.ribbon.middle)
      }
  }

  pen.stroke_style = it.color
  pen.begin_path()
  pen.move_to(x, y - 6.0)
  pen.line_to(x + 22.0, y - 6.0)
  pen.stroke()
  write(pen, it.strand.look.name(), x + 36.0, y, "#dfe3f5")
  write(pen, words.label(it.strand.ribbon.middle), x + 146.0, y, "#aab2d5")
}

// All of the print's words go through here, so that claims can say what they are. Text that's too
// long for the print is squeezed.
fn write(pen: Pen, text: Str, x: F64, y: F64, color: Str) {
  pen.fill_style = color
  pen.fill_text(text, x, y, max_width: 860)
}

// The print, in the middle of the page.
import browser
import ../paint/brush { prepare }
import ../paint/moons
import ../paint/poster
import ../rules/words
import ../rules/worlds { Worlds }
import ../state/stage
import ../state/studio
import ../state/weaver

pub view Print() {
  var pixels_wide = 0.0

  fn watch_size(canvas: HTMLCanvasElement) {
    ResizeObserver(_ => @pixels_wide = F64(canvas.client_width) * window.device_pixel_ratio)
      .observe(canvas)
  }

  // A layer's slide and threads only show once they're woven, so a drag needn't paint twice a stop.
  live inks = studio.design.layers.map(layer => (layer.origin, layer.ink))

  task repaint {
    run while @pixels_wide > 0.0
    restart on @pixels_wide, studio.design.title, @inks, weaver.lace_version, studio.world_size

    await next_draw()
    canvas = document.element("canvas#print")
    poster.paint(canvas, @pixels_wide, studio.design, weaver.scene)
  }

  task repaint_overlay {
    run while @pixels_wide > 0.0
    restart on @pixels_wide,
      studio.design.layers,
      weaver.lace_version,
      studio.world_size,
      stage.has_moons,
      stage.laps,
      stage.glimpsed?.orbit.seed

    await next_draw()
    paint_overlay(document.element("canvas#overlay"), @pixels_wide)
  }

  // On a phone, the easel's top is scrolled away before it sticks, and the print shrinks to fit the
  // part that still shows. Elsewhere the easel has no box.
  var showing = 1.0

  task watch_scrolling {
    loop {
      await next_draw()
      easel = document.element("div.easel").get_bounding_client_rect()
      @showing = if easel.top < 0.0 { easel.bottom / easel.height } else { 1.0 }
      await Window.wait_for(["scroll", "resize"])
    }
  }

  <div class="easel" style.--showing={@showing}>
    <div class="print">
      <canvas
        id="print"
        role="img"
        aria-label={description()}
        on.mount={watch_size(element)}
      ></canvas>
      <canvas id="overlay" aria-hidden="true"></canvas>
    </div>
  </div>
}

fn paint_overlay(canvas: HTMLCanvasElement, pixels_wide: F64) {
  pen = prepare(canvas, pixels_wide, pixels_wide * poster.height / poster.width, poster.width)
    else return
  camera = poster.camera_for(weaver.scene)

  // The gallery may still hold paths for the masses that the dial has just left, and it has some
  // that would hit an enlarged world.
  if stage.glimpsed is some(find)
      and find.orbit.worlds == Worlds.at(weaver.lace.notch)
      and find.orbit.world_hit(weaver.scene.worlds()) is none {
    moons.paint_glimpse(pen, camera, find.orbit)
  }

  if not stage.has_moons { return }
  for it in poster.inked(studio.design, weaver.scene.lace) {
    moons.paint_moon(pen, camera, it.strand.ribbon.middle, it.color, stage.time_in_lap(it.strand))
  }
}

fn description() -> Text {
  count = weaver.scene.lace.thread_count()
  "A print of {count.with_noun("closed path", "closed paths")}. {words.masses(weaver.lace.notch)}"
}

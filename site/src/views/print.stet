// The print, in the middle of the page.
import browser
import ../paint/poster
import ../rules/words
import ../state/studio

pub view Print() {
  var pixels_wide = 0.0

  fn watch_size(canvas: HTMLCanvasElement) {
    ResizeObserver(_ => @pixels_wide = F64(canvas.client_width) * window.device_pixel_ratio)
      .observe(canvas)
  }

  task repaint {
    run while @pixels_wide > 0.0
    restart on @pixels_wide, studio.design.title, studio.design.layers, studio.lace_version

    await next_draw()
    canvas = document.element("canvas#print")
    poster.paint(canvas, @pixels_wide, studio.design, studio.lace)
  }

  <div class="print">
    <canvas
      id="print"
      role="img"
      aria-label={description()}
      on.mount={watch_size(element)}
    ></canvas>
  </div>
}

fn description() -> Text {
  count = studio.lace.strands.sum(strand => strand.ribbon.thread_count())
  "A print of {count.with_noun("closed path", "closed paths")}. {words.masses(studio.lace.notch)}"
}

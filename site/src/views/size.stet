// A layer's Size slider, which moves it along its family.
import ./captioned_slider { CaptionedSlider }
import ../rules/family { most_stops }
import ../rules/lace { Strand }
import ../rules/layer { Layer }
import ../rules/words
import ../state/sizer

pub view Size(layer: Layer, strand: Frozen<Strand>, name: Str) {
  live family = sizer.family_of(layer)
  live stop = sizer.stop_of(layer)
  live is_busy = not sizer.is_worked_out(layer)
  live remark = if @family is some(family) {
    words.slider_end(family, @stop)
  } else if @is_busy {
    "Finding sizes…"
  } else {
    ""
  }

  // How many stops there last were on each side. The slider keeps that shape while new ones are
  // worked out from stop 0, so that its thumb stays put as the dial turns.
  var room = (most_stops, most_stops)
  live first = @family?.first() else -@room.0
  live last = @family?.last() else @room.1

  task remember_room {
    restart on @first, @last, @stop, @is_busy

    if not @is_busy { @room = (@stop - @first, @last - @stop) }
  }

  // The browser's own keys would go by the slider's ends, which may not be the true ones yet.
  fn slide_by_key(event: KeyEvent) {
    if event.ctrl or event.alt or event.meta { return }
    sizer.slide(layer.origin, match event.key {
      "ArrowRight" | "ArrowUp" => @stop + 1
      "ArrowLeft" | "ArrowDown" => @stop - 1
      "PageUp" => @stop + 10
      "PageDown" => @stop - 10
      "Home" => -most_stops
      "End" => most_stops
      else => return
    })

    event.prevent_default()
  }

  <div class="size" class.busy={@is_busy}>
    <CaptionedSlider
      caption="Size"
      reading={words.height(strand.look.bounds)}
      remark={@remark}
      aria-label="Size of {name}"
      min={@first}
      max={@last}
      value={@stop.clamp(@first, @last)}
      on.input={sizer.slide(layer.origin, value)}
      on.keydown={slide_by_key(event)}
    />
  </div>
}

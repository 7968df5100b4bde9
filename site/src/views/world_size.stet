// The slider that enlarges the worlds in the print.
import ./captioned_slider { CaptionedSlider }
import ../rules/words
import ../rules/worlds { largest_size, own_size, times }
import ../state/studio
import ../state/weaver

pub view WorldSize() {
  // On a phone the layers are out of sight, so this too says why the lace has thinned.
  live left_out = weaver.lace.thread_count() - weaver.scene.lace.thread_count()
  live remark = if @left_out == 0 {
    ""
  } else {
    "{@left_out.with_noun("path doesn't", "paths don't")} fit"
  }

  <div class="world-size">
    <CaptionedSlider
      caption="World size"
      reading={words.world_size(studio.world_size)}
      remark={@remark}
      aria-label="World size"
      min={times(own_size)}
      max={times(largest_size)}
      step="0.25"
      value={times(studio.world_size)}
      on.input={studio.set_world_size(Int((value * F64(own_size)).round()))}
    />
  </div>
}

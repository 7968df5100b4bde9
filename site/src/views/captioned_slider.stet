// A slider with a line of words above it, which Size and World size both use.

// `reading` says what it's set to. `remark` may be empty.
pub view CaptionedSlider(caption: Str, reading: Str, remark: Str, ...input) {
  <div class="captioned">
    <small>"{caption} " <span class="reading">{reading}</span></small>
    <small class="remark">{remark}</small>
    <input
      type="range"
      aria-valuetext={if remark.is_empty() { "{reading}" } else { "{reading}. {remark}" }}
      ...
    />
  </div>
}

// The range of starting speeds, and how the search is going.
import widgets/range_slider { Range, Slider }
import ../rules/search { Speeds, top_speed }
import ../state/finder
import ../state/knob

fn hundredths(speed: Int) -> Text { (F64(speed) / 100.0).to_fixed(2) }

pub view Search() {
  live speeds = finder.speeds
  live tally = finder.gallery.tally
  var range = Range { low: @speeds.slowest, high: @speeds.fastest }

  // The slider needs a var of its own, so these keep it and the saved speeds in step.
  task save_range {
    restart on @range

    finder.set_speeds(Speeds { slowest: @range.low, fastest: @range.high })
  }

  task follow_speeds {
    restart on @speeds

    @range = Range { low: @speeds.slowest, high: @speeds.fastest }
  }

  <section aria-label="Search">
    <header>
      <h2>"Starting speeds"</h2>
      <output>"{hundredths(@speeds.slowest)} to {hundredths(@speeds.fastest)}"</output>
    </header>
    <Slider
      aria-label="Starting speeds"
      low_label="Slowest launch"
      high_label="Fastest launch"
      min={0}
      max={top_speed}
      step={5}
      value={edit @range}
    />
    <dl class.stale={finder.is_stale}>
      <div><dt>"launched"</dt><dd>{@tally.launched.with_commas()}</dd></div>
      <div><dt>"hit a world"</dt><dd>{@tally.hit.with_commas()}</dd></div>
      <div><dt>"promising"</dt><dd>{@tally.promising.with_commas()}</dd></div>
      <div><dt>"closed"</dt><dd>{@tally.closed.with_commas()}</dd></div>
    </dl>
    <div class="progress">
      if finder.is_done {
        <span role="status">
          "{finder.gallery.finds.size.with_noun("different shape", "different shapes")}"
        </span>
      } else if knob.is_sweeping {
        <span role="status">"Waiting for the dial to stop"</span>
      } else {
        <progress aria-label="Searching" max="1" value={finder.progress}></progress>
      }
      <button class="small" disabled={not finder.is_done} on.click={finder.search_further()}>
        "Search further"
      </button>
    </div>
  </section>
}

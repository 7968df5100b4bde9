// The list of the print's layers.
import icons { Icon }
import widgets/menus
import ./size { Size }
import ../rules/ink { Ink }
import ../rules/lace { Strand }
import ../rules/layer { Layer }
import ../rules/orbit { tolerance }
import ../rules/ribbon { most_threads }
import ../rules/words
import ../state/knob
import ../state/picker
import ../state/sizer
import ../state/studio
import ../state/tracker
import ../state/weaver

pub view Layers() {
  live layers = studio.design.layers

  <section aria-label="Layers" tabindex="-1">
    <header>
      <h2>"Layers"</h2>
      <button
        class="ghost small"
        disabled={@layers.is_empty()}
        on.click={picker.remove_layers(@layers, "The print was cleared.")}
      >
        "Clear"
      </button>
    </header>
    if @layers.is_empty() {
      <p class="note">"The print is empty. Pick a path from the gallery to begin."</p>
    }
    <ul>
      for layer in @layers key layer.origin.key() { <Row layer={layer}/> }
    </ul>
  </section>
}

view Row(layer: Layer) {
  live strand = weaver.lace.strand(layer.origin)
  live drawn = weaver.scene.lace.strand(layer.origin)
  live name = weaver.name_of(layer)

  <li class="layer" class.resting={@drawn is none} style.--ink={layer.ink.color}>
    <InkPicker layer={layer} name={@name}/>
    <div class="title">
      <b>{@name}</b>
      if @strand is some(strand) {
        <small role="img" aria-label={words.spoken_label(strand.ribbon.middle)}>
          {words.label(strand.ribbon.middle)}
        </small>
      }
    </div>
    <button
      class="ghost icon small"
      aria-label="Remove {@name}"
      on.click={picker.remove_layers([layer], "{@name} was removed.")}
    >
      <Icon name={icons.x}/>
    </button>
    <div class="more">
      if @drawn is some(drawn) {
        <input
          type="range"
          aria-label="Threads of {@name}"
          min="1"
          max={most_threads}
          value={layer.threads}
          on.input={studio.restyle(layer.origin, layer.ink, value)}
        />
        <small class="count">{thread_count(drawn)}</small>
      } else {
        <Absence layer={layer}/>
      }
    </div>
    if @strand is some(strand) {
      <Figures strand={strand} name={@name}/>
      <Size layer={layer} strand={strand} name={@name}/>
    }
    if layer.slide is not none {
      <button class="link reset" aria-label="Reset {@name}" on.click={sizer.reset(layer.origin)}>
        "Reset"
      </button>
    }
  </li>
}

fn thread_count(strand: Strand) -> Text {
  (woven, wanted) = (strand.ribbon.thread_count(), strand.order.threads)
  if woven == wanted { woven.with_noun("thread", "threads") } else { "{woven} of {wanted} fit" }
}

view InkPicker(layer: Layer, name: Str) {
  <menus.Menu class="ghost icon small" aria-label="Color of {name}" popup_label="Colors">
    view label() { <span class="swatch" style.--ink={layer.ink.color}></span> }
    for ink in Ink.all {
      <menus.RadioItem
        checked={ink == layer.ink}
        on.click={studio.restyle(layer.origin, ink, layer.threads)}
      >
        <span class="swatch" style.--ink={ink.color}></span>{ink.title}
      </menus.RadioItem>
    }
  </menus.Menu>
}

// Says why a layer isn't in the print just now.
view Absence(layer: Layer) {
  live hit = weaver.lace.strand(layer.origin)?.ribbon.middle.world_hit(weaver.scene.worlds())

  if @hit is some(world) {
    <small>"At {words.world_size(studio.world_size)} it would hit {world.title}."</small>
  } else if tracker.track_of(layer) is some(track) and track.at(studio.notch) is none {
    nearest = studio.notch.clamp(track.first, track.last())
    <small>
      "Lost at these masses. "
      <button class="link" on.click={knob.turn_to(nearest)}>
        "Turn to {words.ratio(nearest)}"
      </button>
    </small>
  } else if tracker.is_followed(layer.path()) and tracker.track_of(layer) is none {
    <small>"This saved path doesn't close."</small>
  } else {
    <small>"Weaving…"</small>
  }
}

view Figures(strand: Frozen<Strand>, name: Str) {
  live orbit = strand.ribbon.middle

  <menus.Popover class="ghost icon small" aria-label="Figures for {name}" popup_label="Figures">
    view label() { <Icon name={icons.info}/> }
    <p class="note">"These are for the bright thread, which makes {words.spoken_label(@orbit)}."</p>
    <dl>
      <dt>"Starting speed"</dt><dd>{@orbit.seed.launch.speed.abs().to_fixed(3)}</dd>
      <dt>"One lap takes"</dt><dd>{words.lap_time(@orbit)}</dd>
      <dt>"Gap in position"</dt><dd>{words.tiny(@orbit.position_gap())}</dd>
      <dt>"Gap in velocity"</dt><dd>{words.tiny(@orbit.velocity_gap())}</dd>
      <dt>"Largest gap allowed"</dt><dd>{words.tiny(tolerance)}</dd>
    </dl>
  </menus.Popover>
}

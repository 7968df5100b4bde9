// The row of controls under the print.
import browser
import icons { Icon }
import widgets/toasts
import ./world_size { WorldSize }
import ../paint/poster
import ../rules/words
import ../state/stage
import ../state/studio
import ../state/weaver
import ../state/workers

// That's 8 by 10 inches, at 300 to the inch.
const download_width = 2400.0

pub view Tools() {
  <div class="tools">
    <WorldSize/>
    <input
      aria-label="Title of the print"
      placeholder="Title"
      maxlength="48"
      value={studio.design.title}
      on.input={studio.set_title(value)}
    />
    <button aria-pressed={stage.has_moons} on.click={stage.toggle_moons()}>
      <Icon name={icons.orbit}/>"Moons"
    </button>
    <button
      class="primary"
      disabled={download.running or studio.design.layers.is_empty()}
      on.click={download()}
    >
      <Icon name={icons.download}/>"Download"
    </button>
  </div>
}

action download() {
  skip if running

  claim before poster.paint(_, _, chosen, shown) { not poster.inked(chosen, shown.lace).is_empty() }

  // A layer that was picked a moment ago belongs in the file too.
  await until weaver.is_complete or workers.are_lost
  (design, scene) = (studio.design, weaver.scene)

  // Every layer may be lost at these masses, or left out at this World size.
  if poster.inked(design, scene.lace).is_empty() {
    return toasts.show(
      "The print has no paths in it, so there's nothing to download.",
      kind: :warning,
    )
  }

  canvas = document.create_element("canvas")
  poster.paint(canvas, download_width, design, scene)
  name = words.file_name(design.title)
  picture = await canvas.blob("image/png")
    else return toasts.show("This browser couldn't make the picture.", kind: :error)

  Files.download(File([picture], name, type: "image/png"))
}

// The row of controls under the print.
import icons { Icon }
import ../state/stage

pub view Tools() {
  <div class="tools">
    <button aria-pressed={stage.has_moons} on.click={stage.toggle_moons()}><Icon name={icons.orbit}/>"Moons"</button>
  </div>
}

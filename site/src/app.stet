import site
import widgets/toasts
import ./rules/design { Design }
import ./state/picker
import ./state/workers
import ./views/about { About }
import ./views/dial { Masses }
import ./views/layers { Layers }
import ./views/print { Print }
import ./views/search { Search }
import ./views/shelves { Shelves }
import ./views/tools { Tools }
import ./views/touch

// Nearly all of the page's time goes on flying moons, which is many times faster in Wasm.
const config = site.Config { base: "./", wasm: ["site/src/rules/flight", "site/src/rules/scout"] }

// A layer is only ever removed where Undo is offered.
claim never uses Design.remove except [picker.remove_layers]

view Page() {
  <main class="dark studio" on.mount={touch.guard_sliders()}>
    <header>
      <h1>"Lace Around Two Worlds"</h1>
      <p>
        "Seen from a viewpoint that turns with two circling worlds, a tiny moon can trace closed "
        "paths. Turn the dial, pick your favorites, and layer them into a print."
      </p>
      <About/>
      if workers.are_lost {
        <p class="alert danger" role="alert">
          "Part of the page didn't load. Reload it to try again."
        </p>
      }
    </header>
    <div class="controls"><Masses/><Layers/></div>
    <div class="stage"><Print/><Tools/></div>
    <div class="gallery"><Search/><Shelves/></div>
    <toasts.ToastList/>
  </main>
}

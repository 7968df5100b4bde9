import site
import widgets/toasts
import ./state/studio
import ./views/dial { Masses }
import ./views/layers { Layers }
import ./views/print { Print }
import ./views/search { Search }
import ./views/shelves { Shelves }
import ./views/tools { Tools }

// Nearly all of the page's time goes on flying moons, which is about twenty times as fast in Wasm.
const config = site.Config { base: "./", wasm: ["site/src/rules/flight", "site/src/rules/scout"] }

view Page() {
  <main class="dark studio">
    <header>
      <h1>"Lace Around Two Worlds"</h1>
      <p>
        "Turn with two circling worlds, and a tiny moon's path can close into petals, beans and horseshoes."
      </p>
      if studio.has_lost_workers {
        <p class="alert danger" role="alert">
          "Part of the page didn't load. Reload it to try again."
        </p>
      }
    </header>
    <div class="controls"><Masses/><Layers/></div>
    <div class="stage"><Print/><Tools/></div>
    <div class="gallery"><Search/><Shelves/></div>
    <toasts.ToastList/>
  </main>
}

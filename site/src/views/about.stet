// Explains the picture, and states the rules that its paths keep.
import widgets/dialog

pub view About() {
  var is_open = false

  <button class="link" on.click={@is_open = true}>"How it works"</button>
  if @is_open {
    <dialog.Dialog aria-label="How it works" on.close={@is_open = false}>
      <h2 tabindex="-1" autofocus>"How it works"</h2>
      <p>
        "Two worlds, Ember and Pearl, circle each other counterclockwise. Your viewpoint turns with "
        "them, so they seem to stand still. A moon too small to disturb them is launched straight "
        "up or down from the line that joins them. Most launches crash, escape or wander. The page "
        "tries thousands, and adjusts the near misses until they close."
      </p>
      <dl>
        <dt>"Closed"</dt>
        <dd>
          "A path is closed only if the moon comes back to within one millionth of its start, in "
          "both position and velocity. A length of 1 is the distance between the worlds, and a "
          "speed of 1 is how fast they pass each other."
        </dd>
        <dt>"Hits"</dt>
        <dd>
          "A path that hits either world is discarded. The print never has one that would hit a "
          "world at the size that it's drawn."
        </dd>
        <dt>"Labels"</dt>
        <dd>
          "“Ember 3↺ · Pearl 1↻” means that in one lap, the path winds 3 times counterclockwise "
          "round Ember and once clockwise round Pearl. Turns in opposite directions cancel."
        </dd>
        <dt>"The dial"</dt>
        <dd>
          "It shares the mass between the worlds, since only their ratio shapes a path. Each "
          "layer's colored arc shows how far its path can be followed before it hits a world, "
          "stops closing, would leap to another shape or gets too delicate to follow. Turn back, "
          "and it returns."
        </dd>
        <dt>"Size"</dt>
        <dd>
          "Every closed path is one of a family. A layer's Size slider moves it along that family, "
          "and keeps its label. The slider ends where the next path would hit a world, or the "
          "family goes no farther. Reset returns to the path that you picked."
        </dd>
        <dt>"World size"</dt>
        <dd>
          "It draws both worlds up to 4 times as wide, in the print and the download, and leaves "
          "their masses as they are. A thread that a larger world would hit is left out, and so is "
          "a whole layer if that's its bright one. Shrink the worlds, and they return. The "
          "cards, the dial's arcs and the ends of a Size slider go by the worlds at 1×."
        </dd>
        <dt>"Threads"</dt>
        <dd>
          "The faint threads beside a bright one are its neighbors. Each is a closed path too, with the same label."
        </dd>
      </dl>
      <footer><button class="primary" on.click={@is_open = false}>"Close"</button></footer>
    </dialog.Dialog>
  }
}

// Putting layers in the print, and taking them out with an offer of Undo.
import widgets/toasts
import ./sizer { Wish }
import ./studio
import ./weaver
import ../rules/design { most_layers }
import ../rules/layer { Layer }
import ../rules/path_id { PathId }
import ../rules/shape { Look }

// Puts a path in the print, or takes it out if it's there.
pub fn toggle_layer(origin: PathId, look: Look) {
  if copy studio.design.layer(origin) is some(layer) {
    return remove_layers([layer], "{weaver.name_of(layer)} was removed.")
  }

  if not studio.put_layer(studio.design.new_layer(origin, look)) {
    toasts.show("A print holds {most_layers} layers. Remove one to make room.", kind: :warning)
  }
}

// A layer as she left it, with any move of its slider that was still waiting.
data Removed { layer: Layer, wish: Wish? }

pub action remove_layers(layers: List<Layer>, notice: Text) {
  overlap if running

  removed = layers.map(layer => Removed { layer, wish: sizer.wish_of(layer) })
  for layer in layers { studio.remove_layer(layer.origin) }
  if await toasts.show_with_button(notice, "Undo") { await put_back(removed) }
}

// The print may have filled up since. Nothing else holds the layers that don't fit, so they stay on
// offer until that's dismissed.
fn put_back(removed: List<Removed>) {
  var left_out = List<Removed>()
  for it in removed {
    if studio.put_layer(it.layer) and copy studio.design.layer(it.layer.origin) is some(layer) {
      sizer.set_wish(layer.origin, it.wish)
    } else {
      left_out.push(it)
    }
  }

  if left_out.is_empty() { return }
  missing = left_out.size.with_noun("layer isn't", "layers aren't")
  notice = "A print holds {most_layers} layers, so {missing} back yet. Make room, then Undo."
  if await toasts.show_with_button(notice, "Undo", kind: :warning, duration: 0s) {
    await put_back(left_out)
  }
}

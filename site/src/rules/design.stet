// What someone has chosen for her print. It's saved, and holds launches and not paths, so whatever
// is read back is flown and checked again before it's drawn.
import json { Json }
import ./ink { Ink }
import ./layer { Layer }
import ./path_id { PathId }
import ./ribbon { ThreadCount }
import ./shape { Look }
import ./slide { Slide }
import ./worlds { Notch, WorldSize, own_size }

pub const most_layers = 8

// `notch` is where the dial stands until it's turned.
pub type Design {
  pub title: Text,
  pub readonly notch: Notch,
  pub world_size: WorldSize = own_size,
  pub readonly layers: List<Layer>,
}
  claim @layers.size <= most_layers
  // No two layers have the same origin. `add` is stricter, but saved designs only have to keep
  // this.
  // allow(slow-guard): There are at most eight layers.
  claim every later in 0..@layers.size {
    every earlier in 0..later { @layers[earlier].origin != @layers[later].origin }
  }

pub Design is Json

pub fn Design.blank(notch: Notch) -> Design {
  Design { title: "Lace around two worlds", notch, layers: [] }
}

// The layer that was picked as this path, whichever search found it.
pub fn Design.layer(self, origin: PathId) -> read Layer? {
  @layers.first_where(it => it.origin.is_same_path(origin))
}

// A layer for this path, in an ink that isn't in use if there's one left.
pub fn Design.new_layer(self, origin: PathId, look: Look) -> Layer {
  ink = Ink.all.first_where(ink => not @layers.any(it => it.ink == ink)) else Ink.frost

  // An intricate path has no room for many threads.
  Layer { origin, name: look.name(), ink, threads: if look.tangle > 3.0 { 3 } else { 7 } }
}

// Returns false if the print is full, or has this path already.
pub fn Design.add(edit self, layer: Layer) -> Bool {
  claim result
    == old (@layers.size < most_layers
      and not @layers.any(it => it.origin.is_same_path(layer.origin)))
  claim identical(@layers, if result { old @layers + [layer] } else { old @layers })

  if @layers.size == most_layers or @layers.any(it => it.origin.is_same_path(layer.origin)) {
    return false
  }

  @layers.push(layer)
  true
}

// Adds the layer, or gives its ink, threads and slide to the one that has its origin's path.
// Returns false if there's no room.
pub fn Design.put(edit self, layer: Layer) -> Bool {
  claim result
    == old (@layers.size < most_layers or @layers.any(it => it.origin.is_same_path(layer.origin)))
  claim if result {
    any it in @layers {
      identical(it, layer)
        or (it.origin.is_same_path(layer.origin)
          and it.ink == layer.ink
          and it.threads == layer.threads
          and identical(it.slide, layer.slide))
    }
  }

  claim @layers.size >= old @layers.size
  claim every i, it in old @layers {
    it.origin.is_same_path(layer.origin) or identical(@layers[i], it)
  }

  at = @layers.find_where(it => it.origin.is_same_path(layer.origin)) else return @add(layer)
  @layers[at].ink = layer.ink
  @layers[at].threads = layer.threads
  @layers[at].slide = layer.slide
  true
}

pub fn Design.remove(edit self, origin: PathId) {
  claim identical(@layers, (old @layers).filter(it => it.origin != origin))

  if @layers.find_where(it => it.origin == origin) is some(at) { _ = @layers.remove(at) }
}

pub fn Design.restyle(edit self, origin: PathId, ink: Ink, threads: ThreadCount) {
  claim @layers.size == old @layers.size
  claim every i, layer in old @layers {
    identical(
      @layers[i],
      if layer.origin == origin { Layer { ..layer, ink, threads } } else { layer },
    )
  }

  at = @layers.find_where(it => it.origin == origin) else return
  @layers[at].ink = ink
  @layers[at].threads = threads
}

pub fn Design.set_slide(edit self, origin: PathId, slide: Slide?) {
  claim @layers.size == old @layers.size
  claim every i, layer in old @layers {
    identical(@layers[i], if layer.origin == origin { Layer { ..layer, slide } } else { layer })
  }

  at = @layers.find_where(it => it.origin == origin) else return
  @layers[at].slide = slide
}

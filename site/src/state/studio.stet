// The design and the dial's setting, which are saved in the browser and shared between its tabs.
import storage
import ../rules/ink { Ink }
import ../rules/layer { Layer }
import ../rules/path_id { PathId }
import ../rules/ribbon { ThreadCount }
import ../rules/slide { Slide }
import ../rules/starter { starter_design }
import ../rules/worlds { Notch, WorldSize }

live saved = storage.slot("design", starter_design())

pub live design = @saved.value

// A dial that's turning is saved many times a second, and a browser has no lock on its storage. If
// that saved the design too, it would sometimes erase a change that another window had just made.
live saved_notch = storage.slot<Notch?>("notch", none)

pub live notch = @saved_notch.value else @design.notch

pub live world_size = @design.world_size

pub fn set_notch(to: Notch) {
  if to != @notch { @saved_notch.set(to) }
}

pub fn set_title(to: Str) { @saved.change(it => it.title = to) }

pub fn set_world_size(to: WorldSize) { @saved.change(it => it.world_size = to) }

// Returns false if there's no room.
pub fn put_layer(layer: Layer) -> Bool { @saved.change(it => it.put(layer)) }

// This is for `picker.remove_layers` alone, which offers Undo.
pub fn remove_layer(origin: PathId) { @saved.change(it => it.remove(origin)) }

pub fn restyle(origin: PathId, ink: Ink, threads: ThreadCount) {
  @saved.change(it => it.restyle(origin, ink, threads))
}

pub fn set_slide(origin: PathId, slide: Slide?) { @saved.change(it => it.set_slide(origin, slide)) }

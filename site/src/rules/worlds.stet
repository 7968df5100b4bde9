// The two worlds, seen from a viewpoint that turns with them, so that they stand still.
//
// The unit of length is the distance between them: Ember is at (0, 0) and Pearl is at (1, 0). Their
// masses add up to 1, and they go round each other counterclockwise in a time of 2π. In these units
// only the way that the mass is shared affects a moon's path.

pub const last_notch = 300

// A setting of the mass dial.
pub type Notch = Int where 0 <= it <= last_notch

pub table World | title: Str | x: F64 {
  ember         | "Ember"    | 0.0
  pearl         | "Pearl"    | 1.0
}

// Pairs that the dial passes through exactly. `share` is the lighter one's part of the whole mass.
pub table Landmark | title: Str       | notch: Notch | share: F64 {
  jupiter          | "Sun & Jupiter"  | 0            | 0.000954
  moon             | "Earth & Moon"   | 100          | 0.01215
  charon           | "Pluto & Charon" | 200          | 0.1085
  twins            | "Twins"          | 300          | 0.5
}

// The radius of a world that had all the mass. Both worlds are equally dense.
const full_radius = 0.07

// How large the print shows the worlds, in quarters of their own size.
pub type WorldSize = Int where own_size <= it <= largest_size

pub const own_size = 4
pub const largest_size = 16

pub fn times(size: WorldSize) -> F64 { F64(size) / F64(own_size) }

pub data Worlds { share: F64, ember_radius: F64, pearl_radius: F64 }

// `share` is Pearl's part of the whole mass.
pub fn Worlds.new(share: F64) -> Worlds {
  Worlds {
    share,
    ember_radius: full_radius * (1.0 - share).cbrt(),
    pearl_radius: full_radius * share.cbrt(),
  }
}

// Between two landmarks, each notch makes Pearl heavier by the same factor.
pub fn Worlds.at(notch: Notch) -> Worlds {
  below = Landmark.all.last_where(it => it.notch <= notch) else Landmark.jupiter
  above = Landmark.all.first_where(it => it.notch > notch) else return Worlds(below.share)
  part = F64(notch - below.notch) / F64(above.notch - below.notch)
  Worlds(below.share * (above.share / below.share).pow(part))
}

// The same masses, in larger disks.
pub fn Worlds.enlarged(self, size: WorldSize) -> Worlds {
  claim identical(result.share, @share)
  claim identical(result.ember_radius, @ember_radius * (F64(size) / 4.0))
  claim identical(result.pearl_radius, @pearl_radius * (F64(size) / 4.0))

  Worlds {
    ..self,
    ember_radius: @ember_radius * times(size),
    pearl_radius: @pearl_radius * times(size),
  }
}

pub fn Worlds.mass(self, world: World) -> F64 {
  match world {
    :ember => 1.0 - @share
    :pearl => @share
  }
}

pub fn Worlds.radius(self, world: World) -> F64 {
  match world {
    :ember => @ember_radius
    :pearl => @pearl_radius
  }
}

// How far a point is from this world's center.
pub fn World.distance(self, x: F64, y: F64) -> F64 { length(x - @x, y) }

pub fn length(x: F64, y: F64) -> F64 { (x * x + y * y).sqrt() }

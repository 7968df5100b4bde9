// What the print shows: the worlds at their chosen size, and the lace that there's room for.
import ./lace { Lace, bounds_of_worlds }
import ./orbit { misses_own }
import ./ribbon { Ribbon, all_miss }
import ./shape { Bounds }
import ./worlds { World, WorldSize, Worlds, own_size }

pub type Scene { pub readonly lace: Lace, pub readonly world_size: WorldSize }
  // No thread hits a world at the size that it's shown.
  claim every strand in @lace.strands {
    all_miss(strand.ribbon, Worlds.at(@lace.notch).enlarged(@world_size))
  }

pub fn Scene.new(woven: Lace, world_size: WorldSize) -> Scene {
  claim result.world_size == world_size and result.lace.notch == woven.notch
  claim if world_size == own_size {
    identical(result.lace, woven)
  } else {
    identical(result.lace, woven.clear_of(Worlds.at(woven.notch).enlarged(world_size)))
  }

  if world_size == own_size {
    prove every strand in woven.strands {
      all_miss(strand.ribbon, Worlds.at(woven.notch).enlarged(own_size))
    } by {
      misses_its_own_worlds(strand.ribbon, Worlds.at(woven.notch))
    }

    return Scene { lace: woven, world_size }
  }

  Scene { lace: woven.clear_of(Worlds.at(woven.notch).enlarged(world_size)), world_size }
}

proof fn misses_its_own_worlds(ribbon: Ribbon, worlds: Worlds) {
  require ribbon.middle.worlds == worlds
  claim all_miss(ribbon, worlds.enlarged(own_size))

  misses_own(ribbon.middle, worlds)
}

pub fn Scene.worlds(self) -> Worlds { Worlds.at(@lace.notch).enlarged(@world_size) }

// How much longer a world's radius is than at its own size.
pub fn Scene.growth(self, world: World) -> F64 {
  @worlds().radius(world) - Worlds.at(@lace.notch).radius(world)
}

// What a picture has to take in.
pub fn Scene.bounds(self) -> Bounds {
  @lace.bounds().join(bounds_of_worlds(@growth(:ember), @growth(:pearl)))
}

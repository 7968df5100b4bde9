// What the print shows: the worlds at their chosen size, and the lace that there's room for.
import ./lace { Lace }
import ./orbit { misses }
import ./shape { Bounds }
import ./worlds { World, WorldSize, Worlds, own_size }

pub type Scene { pub readonly lace: Lace, pub readonly world_size: WorldSize }
  // No thread hits a world at the size that it's shown.
  claim every strand in @lace.strands {
    misses(strand.ribbon.middle, Worlds.at(@lace.notch).enlarged(@world_size))
      and every thread in strand.ribbon.sides {
        misses(thread, Worlds.at(@lace.notch).enlarged(@world_size))
      }
  }

pub fn Scene.new(woven: Lace, world_size: WorldSize) -> Scene {
  claim result.world_size == world_size and result.lace.notch == woven.notch
  claim if world_size == own_size { identical(result.lace, woven) }

  if world_size == own_size { return Scene { lace: woven, world_size } }
  worlds = Worlds.at(woven.notch).enlarged(world_size)
  var lace = Lace(woven.notch)
  for strand in woven.strands { lace.add(Frozen.of(strand.clear_of(worlds) else continue)) }
  Scene { lace, world_size }
}

pub fn Scene.worlds(self) -> Worlds { Worlds.at(@lace.notch).enlarged(@world_size) }

// How much longer a world's radius is than at its own size.
pub fn Scene.growth(self, world: World) -> F64 {
  @worlds().radius(world) - Worlds.at(@lace.notch).radius(world)
}

// What a picture has to take in. A world keeps the room round it as it grows.
pub fn Scene.bounds(self) -> Bounds {
  (ember, pearl) = (@growth(:ember), @growth(:pearl))
  @lace.bounds().join(Bounds { left: -0.1 - ember, right: 1.1 + pearl, top: 0.1 + ember })
}

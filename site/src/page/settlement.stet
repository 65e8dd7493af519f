// What the camera is told about the settlement that it follows.
import shading { Vec2 }
import ../life/land
import ../life/world { World }

// A mound that's lived in.
pub data Home { at: Vec2, residents: Size }

// The rectangle that holds every home. Its middle may be empty forest, so `heart` is the mound
// that's nearest to the middle of the ants.
pub data Spread { homes: List<Home>, top_left: Vec2, bottom_right: Vec2, heart: Vec2 }

pub fn Spread.new(take homes: List<Home>, center: Vec2) -> Spread {
  var top_left = land.extent, bottom_right = Vec2.zero()
  for home in homes {
    (top_left, bottom_right) = (top_left.min(home.at), bottom_right.max(home.at))
  }

  heart =
    homes.min_by(home => land.distance(home.at, center))?.at else panic("every ant has a home")
  Spread { homes, top_left, bottom_right, heart }
}

pub fn spread_of(world: World) -> Spread {
  var homes = List<Home>()
  for id, mound in world.habitat.colony.mounds {
    if mound.residents > 0 {
      homes.push(Home { at: world.habitat.sites[id].at, residents: mound.residents })
    }
  }

  Spread(homes, world.center())
}

// Where a view has to be to hold the most ants. Places and sizes are in the land's units.
import shading { Vec2, mix, saturate, vec2 }
import ../life/land
import ./settlement { Home }

// A mound that's this near to the edge of the view may be partly cut off.
const edge: Vec2 = vec2(80, 80)

// How many times better a place has to be to move the view a little, or by its whole size. That's
// what keeps it from swinging between two groups.
const gain_to_nudge: F32 = 1.15
const gain_to_leave: F32 = 1.4

// Stays at `middle` unless somewhere else is better by enough to be worth the trip. Either way, it
// holds over half of the most that it could, since 3/4 of 1/1.4 is more than that.
pub fn next_middle(homes: [Home], middle: Vec2, size: Vec2) -> Vec2 {
  var best = middle, best_worth = worth(homes, middle, size)
  for group in group_middles(homes, size) + group_middles(homes, size - edge * 2) {
    at = on_land(group, size)
    trip = saturate(((at - middle) / size).length())
    net_worth = worth(homes, at, size) / mix(gain_to_nudge, gain_to_leave, trip)
    if net_worth > best_worth { (best, best_worth) = (at, net_worth) }
  }

  best
}

pub fn holds_all(homes: [Home], middle: Vec2, size: Vec2) -> Bool {
  residents_in(homes, on_land(middle, size), size) == homes.sum(home => home.residents)
}

// Whether a view holds under half of the residents that one of its size could.
pub fn is_short(homes: [Home], middle: Vec2, size: Vec2) -> Bool {
  held = residents_in(homes, middle, size)
  group_middles(homes, size).any(at => residents_in(homes, at, size) > held * 2)
}

// A resident counts for four, or for three if she lives at the edge.
fn worth(homes: [Home], middle: Vec2, size: Vec2) -> F32 {
  at = on_land(middle, size)
  F32(residents_in(homes, at, size) * 3 + residents_in(homes, at, size - edge * 2))
}

fn on_land(middle: Vec2, size: Vec2) -> Vec2 { middle.max(size / 2).min(land.extent - size / 2) }

fn residents_in(homes: [Home], middle: Vec2, size: Vec2) -> Int {
  homes.sum(home => if is_within(home.at - middle + size / 2, size) { home.residents } else { 0 })
}

fn is_within(offset: Vec2, size: Vec2) -> Bool {
  0 <= offset.x <= size.x and 0 <= offset.y <= size.y
}

// The middle of each group of mounds that a view could hold. It's enough to try the views that have
// a mound on their left edge, and one on their top.
fn group_middles(homes: [Home], size: Vec2) -> List<Vec2> {
  var middles = List<Vec2>()
  for left in homes {
    for top in homes {
      corner = vec2(left.at.x, top.at.y)
      if not is_within(left.at - corner, size) or not is_within(top.at - corner, size) { continue }
      var far_corner = corner
      for home in homes {
        if is_within(home.at - corner, size) { far_corner = far_corner.max(home.at) }
      }

      middles.push(corner.mix(far_corner, 0.5))
    }
  }

  middles
}

// The world, together with what the viewer has been doing to it.
import shading { Camera2d, Vec2 }
import ../life/food_runs
import ../life/ledger { Serial }
import ../life/tools { Tool }
import ../life/world { World, step_seconds }
import ../look/rings { Ring }
import ../look/scene { Shot }
import ../look/sky
import ../look/trees
import ./manual { manual_for }

const ripple_seconds: F32 = 1.1

// An F32 gets too coarse to animate by, so the time starts again after this whole number of days.
const longest_time = sky.day_seconds * 30

// `time` is how long the viewer has watched it run. `unspent` is the world's time that's too short
// to make a whole step yet. Each ripple is paired with its age.
pub type Game {
  pub readonly world: World,
  time: F32 = 0,
  unspent: F32 = 0,
  ripples: List<(Ring, F32)> = [],
}

pub fn Game.new(seed: Int) -> Game { Game { world: World.established(seed) } }

// `speed` is the world's seconds to each of the viewer's, and is 0 while it's paused.
pub fn Game.advance(edit self, seconds: F32, speed: Int) {
  for edit ripple in @ripples { ripple.1 += seconds }
  @ripples.retain(((_, age)) => age < ripple_seconds)
  if speed > 0 { @time = (@time + seconds).floor_mod(longest_time) }

  @unspent += seconds * F32(speed)
  while @unspent >= step_seconds {
    @world.step()
    @unspent -= step_seconds
  }
}

// Uses the tool on just what it's aimed at, and returns false if that's nothing.
pub fn Game.use_tool(edit self, tool: Tool, at: Vec2) -> Bool {
  target = @aim(tool, at) else return false
  _ = @world.use_tool(tool, at, drawn: target.tree)
  @ripples.push((ring_around(target, tool), 0))
  true
}

pub fn Game.send_for_food(edit self, mound: Serial) -> food_runs.Answer {
  @world.send_for_food(mound)
}

// What a tap would use the tool on. `pointer` is where on the land the viewer is holding it. A
// mound keeps the tool off, unless that's a tool for trees and there's a tree in front.
pub fn Game.aim(self, tool: Tool, pointer: Vec2?) -> tools.Target? {
  at = try pointer
  drawn = if tool is :aphids | :axe {
    trees.tree_at(@world.habitat.forest, @time, at)
  } else {
    none
  }

  if drawn is none and @world.habitat.mound_under(at) is not none { return none }
  tools.target_of(@world.habitat, tool, at, drawn: drawn)
}

pub fn Game.shot(self, camera: Camera2d, tool: Tool, pointer: Vec2?, chosen: Serial?) -> Shot {
  var marks = @ripples.map(((ring, age)) => ring.spread(age / ripple_seconds))
  if @aim(tool, pointer) is some(target) { marks.push(ring_around(target, tool)) }
  id = if chosen is some(serial) { @world.habitat.id_of(serial) } else { none }
  Shot { camera, time: @time, step_progress: @unspent / step_seconds, rings: marks, chosen: id }
}

fn ring_around(target: tools.Target, tool: Tool) -> Ring {
  Ring { at: target.at, radius: target.radius, color: manual_for(tool).color }
}

// The world, together with what the viewer has been doing to it.
import shading { Camera2d, Vec2 }
import ../life/food_runs
import ../life/ledger { Serial }
import ../life/tools { Job, Tool }
import ../life/world { World, step_seconds }
import ../look/rings { Ring }
import ../look/scene { Shot }
import ../look/sky
import ./tapping { Outcome }

const ripple_seconds: F32 = 1.1

// An F32 gets too coarse to animate by, so the time starts again after this whole number of days.
const longest_time = sky.day_seconds * 30

// `time` is how long the viewer has watched it run. `unspent` is the world's time that's too short
// to make a whole step yet. Each ripple is paired with its age.
pub type Game {
  pub readonly world: World,
  time: F32 = 0,
  unspent: F32 = 0,
  ripples: List<(Ring, F32)> = [],
}

pub fn Game.new(seed: Int) -> Game { Game { world: World.established(seed) } }

// `speed` is the world's seconds to each of the viewer's, and is 0 while it's paused.
pub fn Game.advance(edit self, seconds: F32, speed: Int) {
  for edit ripple in @ripples { ripple.1 += seconds }
  @ripples.retain(((_, age)) => age < ripple_seconds)
  if speed > 0 { @time = (@time + seconds).floor_mod(longest_time) }

  @unspent += seconds * F32(speed)
  while @unspent >= step_seconds {
    @world.step()
    @unspent -= step_seconds
  }
}

// What a tap with this tool would do, at a place on the land.
pub fn Game.aim(self, tool: Tool, at: Vec2) -> Outcome {
  tapping.outcome_of(@world.habitat, @time, tool, at)
}

pub fn Game.use_tool(edit self, job: Job) {
  @world.use_tool(job)
  @ripples.push((tapping.ring_around(job, @world.habitat.forest), 0))
}

pub fn Game.send_for_food(edit self, mound: Serial) -> food_runs.Answer {
  @world.send_for_food(mound)
}

// `aimed` is the job that a tap would do just now.
pub fn Game.shot(self, camera: Camera2d, aimed: Job?, chosen: Serial?) -> Shot {
  var marks = @ripples.map(((ring, age)) => ring.spread(age / ripple_seconds))
  if aimed is some(job) { marks.push(tapping.ring_around(job, @world.habitat.forest)) }
  id = if chosen is some(serial) { @world.habitat.id_of(serial) } else { none }
  Shot { camera, time: @time, step_progress: @unspent / step_seconds, rings: marks, chosen: id }
}

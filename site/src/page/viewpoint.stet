// The viewer's camera. It follows the settlement until they move it themselves.
import shading { Vec2 }
import extra/gestures { Motion }
import ./camera { Camera }
import ./pace
import ./settlement { Spread }

pub var camera = Camera.new(Vec2.zero(), 1, 1)
pub var is_following = true

// A paused world gives the camera no time to drift in, so if it's asked to follow then, it jumps.
var is_jump_due = false

pub fn start_at(center: Vec2) {
  (width, height) = Window.size()
  (@camera, @is_following) = (Camera.new(center, width, height), true)
}

// The page calls this on each frame. `seconds` is the world's time, so the camera keeps up with it.
pub fn update(spread: Spread, seconds: F32) {
  (width, height) = Window.size()
  @camera.resize(width, height)
  is_jumping = replace(edit @is_jump_due, false)
  if not @is_following { return }
  if is_jumping { @camera.drift_toward(spread, 1) } else { @camera.follow(spread, seconds) }
}

pub fn toggle_following() {
  (@is_following, @is_jump_due) = (not @is_following, pace.is_paused)
}

pub fn move(motion: Motion) {
  @is_following = false
  @camera.move(motion)
}

pub fn zoom_by(factor: F64) {
  (width, height) = Window.size()
  move(Motion { x: F64(width) / 2, y: F64(height) / 2, scale: factor })
}

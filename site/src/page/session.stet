// The running world. It lives in one task, which steps it and draws it on each frame.
import browser
import gpu
import graphics
import ../life/world { World, step_seconds }
import ../look/scene { Scene, Shot }
import ./pace
import ./viewpoint

// A hidden tab gets no frames, and shouldn't have to catch up on them afterward.
const longest_frame: F32 = 0.25

var screen: HTMLCanvasElement? = none
pub var has_gpu: Bool? = none

pub fn show_on(canvas: HTMLCanvasElement) { @screen = canvas }

// A browser may take its GPU away, as after a long sleep, and then have none for a while.
task find_gpu {
  loop {
    @has_gpu = await gpu.start()
    if @has_gpu == true {
      await gpu.lost()
      @has_gpu = none
    }

    await sleep(2s)
  }
}

// The world is all on the CPU, so it outlives a lost GPU.
task play {
  run while @screen is some(canvas)

  var world = World.established(1), clock = Playhead {}
  viewpoint.start_at(world.center())
  loop {
    while @has_gpu != true { _ = await Window.next_frame() }
    await show(edit world, edit clock, canvas)
  }
}

// `time` is how long the viewer has watched. `unspent` is the world's time that's too short to make
// a whole step yet.
data Playhead { time: F32 = 0, unspent: F32 = 0 }

// Plays for as long as there's a GPU.
fn show(edit world: World, edit clock: Playhead, canvas: HTMLCanvasElement) {
  var scene = Scene.new(world), last_frame: F64? = none
  loop {
    now = await Window.next_frame()
    if @has_gpu != true { return }
    seconds = min(F32((now - (last_frame else now)) / 1000), longest_frame)
    last_frame = now

    if not pace.is_paused { advance(edit world, edit clock, seconds) }
    viewpoint.update(
      world.center(),
      if pace.is_paused { 0 } else { seconds * F32(pace.speed.factor) },
    )
    graphics.resize_to_display(canvas)
    scene.draw(canvas, world, Shot {
      camera: viewpoint.camera.in_view(),
      time: clock.time,
      step_progress: clock.unspent / step_seconds,
    })
  }
}

fn advance(edit world: World, edit clock: Playhead, seconds: F32) {
  clock.time += seconds
  clock.unspent += seconds * F32(pace.speed.factor)
  while clock.unspent >= step_seconds {
    world.step()
    clock.unspent -= step_seconds
  }
}

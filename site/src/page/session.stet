// The running world. It lives in one task, which steps it and draws it on each frame.
import browser
import gpu
import graphics
import widgets/toasts
import ../look/scene { Scene }
import ./game { Game }
import ./hand
import ./manual { manual_for }
import ./pace
import ./viewpoint

// A hidden tab gets no frames, and shouldn't have to catch up on them afterward.
const longest_frame: F32 = 0.25

var screen: HTMLCanvasElement? = none
pub var has_gpu: Bool? = none

pub fn show_on(canvas: HTMLCanvasElement) { @screen = canvas }

// A browser may take its GPU away, as after a long sleep, and then have none for a while.
task find_gpu {
  loop {
    @has_gpu = await gpu.start()
    if @has_gpu == true {
      await gpu.lost()
      @has_gpu = none
    }

    await sleep(2s)
  }
}

// The world is all on the CPU, so it outlives a lost GPU.
task play {
  run while @screen is some(canvas)

  var game = Game.new(1)
  viewpoint.start_at(game.world.center())
  loop {
    while @has_gpu != true { _ = await Window.next_frame() }
    await show(edit game, canvas)
  }
}

// Plays for as long as there's a GPU.
fn show(edit game: Game, canvas: HTMLCanvasElement) {
  var scene = Scene.new(game.world), last_frame: F64? = none
  loop {
    now = await Window.next_frame()
    if @has_gpu != true { return }
    advance(edit game, min(F32((now - (last_frame else now)) / 1000), longest_frame))
    last_frame = now

    graphics.resize_to_display(canvas)
    pointer = hand.pointer.map(((x, y)) => viewpoint.camera.to_land(x, y))
    scene.draw(canvas, game.world, game.shot(viewpoint.camera.in_view(), hand.tool, pointer))
  }
}

fn advance(edit game: Game, seconds: F32) {
  for (tool, at) in hand.take_taps() {
    if not game.use_tool(tool, at) { toasts.show(manual_for(tool).refusal, duration: 2s) }
  }

  speed = if pace.is_paused { 0 } else { pace.speed.factor }
  game.advance(seconds, speed)
  viewpoint.update(game.world.center(), seconds * F32(speed))
}

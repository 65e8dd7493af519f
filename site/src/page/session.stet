// The running world. It lives in one task, which steps it and draws it on each frame.
import browser
import gpu
import graphics
import shading { Vec2 }
import widgets/toasts
import ../life/ledger { Serial }
import ../life/tools { Tool }
import ../look/scene { Scene }
import ./game { Game }
import ./hand
import ./manual { manual_for }
import ./pace
import ./report { Readiness, Report, TreeReport, report_on, report_on_food_runs, report_on_tree }
import ./settlement
import ./viewpoint

// A hidden tab gets no frames, and shouldn't have to catch up on them afterward.
const longest_frame: F32 = 0.25

var screen: HTMLCanvasElement? = none

// Everyone starts in the same forest.
var seed = 1

// A hidden tab may lose a GPU and get another between two frames, so losses are counted.
var gpus_lost = 0

pub var has_gpu: Bool? = none
pub var report = Report {}
pub live chosen_suburb = @report.suburbs.first_where(suburb => suburb.serial == hand.chosen)

// Unlike the report, this is brought up to date on every frame, so a press shows during a pause.
pub var food_runs = Map<Serial, Readiness>()

// The tree that Aphids or Fell is aimed at, while the supply map is on.
pub var aimed_tree: TreeReport? = none

pub fn show_on(canvas: HTMLCanvasElement) { @screen = canvas }

pub fn start_new_forest() { @seed = 2 + Random.below(1_000_000) }

// A browser may take its GPU away, as after a long sleep, and then have none for a while.
task find_gpu {
  loop {
    @has_gpu = await gpu.start()
    if @has_gpu == true {
      await gpu.lost()
      @has_gpu = none
      @gpus_lost += 1
    }

    await sleep(2s)
  }
}

// The world is all on the CPU, so it outlives a lost GPU.
task play {
  run while @screen is some(canvas)
  restart on @seed

  hand.choose(none)

  // A press that the last forest never heard isn't meant for this one.
  _ = hand.take_presses()
  var game = Game.new(@seed)
  @report = report_on(game.world)
  note_food_runs(game)
  viewpoint.start_at(game.world.center())
  loop {
    while @has_gpu != true { _ = await Window.next_frame() }
    await show(edit game, canvas)
  }
}

// Plays until the GPU that holds its scene is lost.
fn show(edit game: Game, canvas: HTMLCanvasElement) {
  lost_before = @gpus_lost
  var scene = Scene.new(game.world), last_frame: F64? = none
  loop {
    now = await Window.next_frame()
    if @gpus_lost != lost_before { return }
    advance(edit game, min(F32((now - (last_frame else now)) / 1000), longest_frame))
    last_frame = now

    graphics.resize_to_display(canvas)
    outcome = hand.aim.pixel_of_forest()
      .map(((x, y)) => game.aim(hand.tool, viewpoint.camera.to_land(x, y)))
    note_aim(game, outcome?.tree())
    scene.draw(
      canvas,
      game.world,
      game.shot(viewpoint.camera.in_view(), outcome?.job(), hand.chosen),
    )
  }
}

// A tool can change a tree during a pause, so this doesn't wait for the next report.
fn note_aim(game: Game, aimed: Size?) {
  tree = if hand.shows_supplies and aimed is some(index) {
    report_on_tree(game.world, index)
  } else {
    none
  }

  if tree != @aimed_tree { @aimed_tree = tree }
}

fn note_food_runs(game: Game) {
  runs = report_on_food_runs(game.world.habitat)
  if runs != @food_runs { @food_runs = runs }
}

fn advance(edit game: Game, seconds: F32) {
  for (tool, at) in hand.take_taps() { hear_tap(edit game, tool, at) }
  for mound in hand.take_presses() {
    if game.send_for_food(mound) == :no_food {
      toasts.show("No neighbor has any food.", duration: 2s)
    }
  }

  speed = if pace.is_paused { 0 } else { pace.speed.factor }
  age = game.world.age()
  game.advance(seconds, speed)
  if game.world.age() != age { @report = report_on(game.world) }
  note_food_runs(game)
  if @chosen_suburb is none { hand.choose(none) }
  viewpoint.update(settlement.spread_of(game.world), seconds * F32(speed))
}

fn hear_tap(edit game: Game, tool: Tool, at: Vec2) {
  match game.aim(tool, at) {
    :use_tool(job) => game.use_tool(job)
    :open_card(mound) => hand.choose(mound)
    :refuse => toasts.show(manual_for(tool).refusal, duration: 2s)
  }
}

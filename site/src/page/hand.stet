// The tool that the viewer is holding, where they've used it, and what they're looking into.
import shading { Vec2 }
import ../life/ledger { Serial }
import ../life/tools { Tool }

// What's aiming the tool, and at which pixel of the window. The keys can aim behind a sign or a
// panel, but a mouse that's on one can't.
pub type Aim =
  | nowhere
  | mouse(x: F64, y: F64)
  | mouse_on_panel(x: F64, y: F64)
  | keys(x: F64, y: F64)

pub fn Aim.pixel(self) -> (F64, F64)? {
  match self {
    :nowhere => none
    :mouse(x, y) | :mouse_on_panel(x, y) | :keys(x, y) => (x, y)
  }
}

// Where the tool would act.
pub fn Aim.pixel_of_forest(self) -> (F64, F64)? {
  if self is :mouse_on_panel(_, _) { none } else { @pixel() }
}

pub var tool = Tool.aphids
pub var aim = Aim.nowhere

// The mound or ruin that the viewer is looking into.
pub var chosen: Serial? = none

pub var shows_supplies = false

// The taps that the world hasn't heard about yet.
var taps: List<(Tool, Vec2)> = []

// The same for the mounds whose "Send for food" has been pressed.
var presses: List<Serial> = []

pub fn pick_up(next: Tool) { @tool = next }

pub fn choose(mound: Serial?) { @chosen = mound }

pub fn toggle_card(mound: Serial) {
  @chosen = if @chosen == mound { none } else { mound }
}

pub fn toggle_supplies() { @shows_supplies = not @shows_supplies }

pub fn hover(by_mouse: Aim) { @aim = by_mouse }

// Has the keys aim this far from where the tool was, or else from the middle of the window. It
// returns where that is, which is always within the window.
pub fn move_sight(dx: F64, dy: F64) -> (F64, F64) {
  (width, height) = Window.size()
  (x, y) = @aim.pixel() else (F64(width) / 2, F64(height) / 2)
  at = ((x + dx).clamp(0, F64(width)), (y + dy).clamp(0, F64(height)))
  @aim = :keys(at.0, at.1)
  at
}

pub fn tap(at: Vec2) { @taps.push((@tool, at)) }

pub fn take_taps() -> List<(Tool, Vec2)> { replace(edit @taps, []) }

pub fn send_for_food(mound: Serial) { @presses.push(mound) }

pub fn take_presses() -> List<Serial> { replace(edit @presses, []) }

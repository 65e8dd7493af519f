// The tool that the viewer is holding, where they've used it, and what they're looking into.
import shading { Vec2 }
import ../life/ledger { Serial }
import ../life/tools { Tool }

pub var tool = Tool.aphids

// Where a mouse or the keys have put the tool, in the window's pixels.
pub var pointer: (F64, F64)? = none

// The keys have no cursor, so the page draws a sight for them.
pub var is_aimed_by_keys = false

// Whether the mouse is over a panel, where the tool would do nothing.
pub var is_covered = false

// The mound or ruin that the viewer is looking into.
pub var chosen: Serial? = none

pub var shows_supplies = false

// The taps that the world hasn't heard about yet.
var taps: List<(Tool, Vec2)> = []

// The same for the mounds whose "Send for food" has been pressed.
var presses: List<Serial> = []

pub fn pick_up(next: Tool) { @tool = next }

pub fn choose(mound: Serial?) { @chosen = mound }

pub fn toggle_card(mound: Serial) {
  @chosen = if @chosen == mound { none } else { mound }
}

pub fn toggle_supplies() { @shows_supplies = not @shows_supplies }

pub fn hover(at: (F64, F64)?, is_covered: Bool = false) {
  (@pointer, @is_aimed_by_keys, @is_covered) = (at, false, is_covered)
}

// Moves the tool within the window, starting from its middle, and returns where that leaves it.
pub fn aim(dx: F64, dy: F64) -> (F64, F64) {
  (width, height) = Window.size()
  (x, y) = @pointer else (F64(width) / 2, F64(height) / 2)
  at = ((x + dx).clamp(0, F64(width)), (y + dy).clamp(0, F64(height)))
  (@pointer, @is_aimed_by_keys, @is_covered) = (at, true, false)
  at
}

pub fn tap(at: Vec2) { @taps.push((@tool, at)) }

pub fn take_taps() -> List<(Tool, Vec2)> { replace(edit @taps, []) }

pub fn send_for_food(mound: Serial) { @presses.push(mound) }

pub fn take_presses() -> List<Serial> { replace(edit @presses, []) }

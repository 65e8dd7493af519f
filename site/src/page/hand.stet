// The tool that the viewer is holding, and where they've used it.
import shading { Vec2 }
import ../life/colony { MoundId }
import ../life/tools { Tool }

pub var tool = Tool.aphids

// Where a mouse is over the canvas, in the window's pixels.
pub var pointer: (F64, F64)? = none

// The mound that the viewer is looking into.
pub var chosen: MoundId? = none

// The taps that the world hasn't heard about yet.
var taps: List<(Tool, Vec2)> = []

pub fn pick_up(next: Tool) { @tool = next }

pub fn choose(mound: MoundId?) { @chosen = mound }

pub fn hover(at: (F64, F64)?) { @pointer = at }

pub fn tap(at: Vec2) { @taps.push((@tool, at)) }

pub fn take_taps() -> List<(Tool, Vec2)> { replace(edit @taps, []) }

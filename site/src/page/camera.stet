// Which part of the land the window shows.
import shading { Camera2d, Vec2, vec2 }
import extra/gestures { Motion }
import extra/zoomable/zoom { Extent, Zoom }
import ../life/land
import ./framing
import ./settlement { Spread }

const opening_scale = 2.0
const closest_scale = 9.0
const widest_framing = 1.35
const framing_margin: Vec2 = vec2(320, 300)

// The share of the way to its goal that it glides in each of the forest's seconds.
const glide_rate: F32 = 0.15

// A camera that's short of ants glides as if it had at least this share of the land still to cross,
// and this much scale. That gets it anywhere in under 20 seconds, where it would otherwise creep.
const hurried_gap = 0.17
const hurried_scale_gap = 2.0

// The window's size is in CSS pixels. At a scale of 1, the land just covers it. `goal` is the place
// that it's drifting toward.
pub type Camera { zoom: Zoom, goal: Vec2, pub readonly width: F64, pub readonly height: F64 }

pub fn Camera.new(center: Vec2, width: Int, height: Int) -> Camera {
  share = (center / land.extent).to_f64()
  var camera = Camera {
    zoom: Zoom.new(opening_scale, share.x, share.y),
    goal: center,
    width: 1,
    height: 1,
  }

  camera.resize(width, height)
  camera
}

pub fn Camera.resize(edit self, width: Int, height: Int) {
  (@width, @height) = (F64(max(width, 1)), F64(max(height, 1)))
  @keep_on_land()
}

pub fn Camera.move(edit self, motion: Motion) {
  (across, down) = @extents()
  @zoom.follow(motion, across, down, closest_scale)
}

// Glides after the settlement for this many of the forest's seconds.
pub fn Camera.follow(edit self, spread: Spread, seconds: F32) {
  @drift_toward(spread, min(seconds * glide_rate, 1))
}

// Goes this share of the way toward showing the settlement, with some room around it. If that would
// leave out a mound, it goes to where most of the ants are.
pub fn Camera.drift_toward(edit self, spread: Spread, share: F32) {
  Spread { homes, top_left, bottom_right, heart } = spread
  view = @in_view()
  fit = view.size / (bottom_right - top_left + framing_margin)
  scale = (@zoom.scale * F64(min(fit.x, fit.y))).clamp(widest_framing, opening_scale)
  size = view.size * F32(@zoom.scale / scale)
  slack = ((size - framing_margin) / 2).max(Vec2.zero())
  framed = top_left.mix(bottom_right, 0.5).max(heart - slack).min(heart + slack)
  @goal = if framing.holds_all(homes, framed, size) {
    framed
  } else {
    framing.next_middle(homes, @goal, size)
  }

  is_short = framing.is_short(homes, view.top_left + view.size / 2, view.size)
  (gap, scale_gap) = if is_short { (hurried_gap, hurried_scale_gap) } else { (0.0, 0.0) }
  middle = (@goal / land.extent).to_f64()
  @zoom = Zoom.new(
    eased(@zoom.scale, scale, share, scale_gap),
    eased(@zoom.x, middle.x, share, gap),
    eased(@zoom.y, middle.y, share, gap),
  )
  @keep_on_land()
}

fn eased(from: F64, to: F64, share: F32, least_gap: F64) -> F64 {
  step = max((to - from).abs(), least_gap) * F64(share)
  from + (to - from).clamp(-step, step)
}

// Any motion stops at the edges, even one that goes nowhere.
fn Camera.keep_on_land(edit self) { @move(Motion { x: 0, y: 0 }) }

fn Camera.extents(self) -> (Extent, Extent) {
  size = land.extent.to_f64()
  cover = max(@width / size.x, @height / size.y)
  (Extent.new(@width, size.x * cover), Extent.new(@height, size.y * cover))
}

// The place on the land that's under a pixel of the window.
pub fn Camera.to_land(self, x: F64, y: F64) -> Vec2 {
  (across, down) = @extents()
  vec2(
    F32(zoom.point_at(x, @zoom.x, @zoom.scale, across)),
    F32(zoom.point_at(y, @zoom.y, @zoom.scale, down)),
  ) * land.extent
}

pub fn Camera.to_window(self, at: Vec2) -> (F64, F64) {
  (across, down) = @extents()
  share = (at / land.extent).to_f64()
  (
    zoom.drawn_at(share.x, @zoom.x, @zoom.scale, across),
    zoom.drawn_at(share.y, @zoom.y, @zoom.scale, down),
  )
}

pub fn Camera.in_view(self) -> Camera2d {
  top_left = @to_land(0, 0)
  Camera2d { top_left, size: @to_land(@width, @height) - top_left }
}

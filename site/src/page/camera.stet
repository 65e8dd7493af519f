// Which part of the land the window shows.
import shading { Camera2d, Vec2, vec2 }
import extra/gestures { Motion }
import extra/zoomable/zoom { Extent, Zoom }
import ../life/land
import ../life/world { Spread }

const opening_scale = 2.0
const closest_scale = 9.0
const widest_framing = 1.35
const framing_margin: Vec2 = vec2(320, 300)

// The window's size is in CSS pixels. At a scale of 1, the land just covers it.
pub type Camera { zoom: Zoom, pub readonly width: F64, pub readonly height: F64 }

pub fn Camera.new(center: Vec2, width: Int, height: Int) -> Camera {
  share = (center / land.extent).to_f64()
  var camera = Camera { zoom: Zoom.new(opening_scale, share.x, share.y), width: 1, height: 1 }
  camera.resize(width, height)
  camera
}

pub fn Camera.resize(edit self, width: Int, height: Int) {
  (@width, @height) = (F64(max(width, 1)), F64(max(height, 1)))
  @keep_on_land()
}

pub fn Camera.move(edit self, motion: Motion) {
  (across, down) = @extents()
  @zoom.follow(motion, across, down, closest_scale)
}

// Goes this share of the way toward showing the settlement, with some room around it. If it doesn't
// all fit, the view stays as near to its middle as it can while showing its heart.
pub fn Camera.drift_toward(edit self, spread: Spread, share: F32) {
  Spread { top_left, bottom_right, heart } = spread
  fit = @in_view().size / (bottom_right - top_left + framing_margin)
  scale = (@zoom.scale * F64(min(fit.x, fit.y))).clamp(widest_framing, opening_scale)
  slack = ((@in_view().size * F32(@zoom.scale / scale) - framing_margin) / 2).max(Vec2.zero())
  goal = top_left.mix(bottom_right, 0.5).max(heart - slack).min(heart + slack)
  middle = (goal / land.extent).to_f64()
  @zoom = Zoom.new(
    eased(@zoom.scale, scale, share),
    eased(@zoom.x, middle.x, share),
    eased(@zoom.y, middle.y, share),
  )
  @keep_on_land()
}

fn eased(from: F64, to: F64, share: F32) -> F64 { from + (to - from) * F64(share) }

// Any motion stops at the edges, even one that goes nowhere.
fn Camera.keep_on_land(edit self) { @move(Motion { x: 0, y: 0 }) }

fn Camera.extents(self) -> (Extent, Extent) {
  size = land.extent.to_f64()
  cover = max(@width / size.x, @height / size.y)
  (Extent.new(@width, size.x * cover), Extent.new(@height, size.y * cover))
}

// The place on the land that's under a pixel of the window.
pub fn Camera.to_land(self, x: F64, y: F64) -> Vec2 {
  (across, down) = @extents()
  vec2(
    F32(zoom.point_at(x, @zoom.x, @zoom.scale, across)),
    F32(zoom.point_at(y, @zoom.y, @zoom.scale, down)),
  ) * land.extent
}

pub fn Camera.to_window(self, at: Vec2) -> (F64, F64) {
  (across, down) = @extents()
  share = (at / land.extent).to_f64()
  (
    zoom.drawn_at(share.x, @zoom.x, @zoom.scale, across),
    zoom.drawn_at(share.y, @zoom.y, @zoom.scale, down),
  )
}

pub fn Camera.in_view(self) -> Camera2d {
  top_left = @to_land(0, 0)
  Camera2d { top_left, size: @to_land(@width, @height) - top_left }
}

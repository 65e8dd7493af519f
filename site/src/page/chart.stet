// The shapes of the supply map, in the window's pixels.
import shading { Vec2, sqrt, vec2 }
import ./camera { Camera }
import ./report { Suburb }
import ./supplies { Arrow, Line }

// An arrow bows aside by this share of its length, to keep off the road that its ants are on.
const bow: F32 = 0.11

// A long arrow has a head this often, since its end may be out of sight.
const head_spacing: F32 = 260

// The number of places along a curve that are tried for anything that has to fit there.
const stops = 24

pub data Box { middle: Vec2, size: Vec2 }

pub fn Box.overlaps(self, other: Box) -> Bool {
  gap = (@middle - other.middle).abs() * 2 - @size - other.size
  gap.x < 0 and gap.y < 0
}

// A quadratic Bézier curve.
data Curve { from: Vec2, pull: Vec2, to: Vec2 }

fn Curve.at(self, share: F32) -> Vec2 { @blend(share, share) }

fn Curve.part(self, from: F32, to: F32) -> Curve {
  Curve { from: @at(from), pull: @blend(from, to), to: @at(to) }
}

fn Curve.blend(self, first: F32, second: F32) -> Vec2 {
  @from.mix(@pull, first).mix(@pull.mix(@to, first), second)
}

fn Curve.heading(self, share: F32) -> Vec2 {
  (@pull - @from).mix(@to - @pull, share).normalize_or_zero()
}

fn Curve.length(self) -> F32 { (@to - @from).length() }

// What the map is drawn around. `zoom` is the pixels to each of the land's units.
pub type Chart { camera: Camera, zoom: F32, signs: List<Box> }

pub fn Chart.new(camera: Camera, suburbs: [Suburb]) -> Chart {
  zoom = (pixel_of(camera, vec2(100, 0)).x - pixel_of(camera, Vec2.zero()).x) / 100
  Chart { camera, zoom, signs: suburbs.map(suburb => sign_of(suburb, camera)) }
}

fn pixel_of(camera: Camera, at: Vec2) -> Vec2 {
  (x, y) = camera.to_window(at)
  vec2(F32(x), F32(y))
}

// This follows `.sign` in style.css, with room for a wide font.
fn sign_of(suburb: Suburb, camera: Camera) -> Box {
  Box {
    middle: pixel_of(camera, suburb.foot()) + vec2(0, 13),
    size: vec2(F32(suburb.sign().size) * 7 + 18, 23),
  }
}

// A line stops just inside its mound, and has a dot at the foot of its tree.
pub fn Chart.line_path(self, line: Line) -> Text {
  (foot, mound) = (pixel_of(@camera, line.foot), pixel_of(@camera, line.to.at))
  end = mound + (foot - mound).normalize_or_zero() * (line.to.radius * @zoom * 0.6)
  "M{xy(foot - vec2(3, 0))}a3 3 0 0 0 6 0a3 3 0 0 0 -6 0M{xy(foot)}L{xy(end)}"
}

pub data Stroke { arrow: Arrow, curve: Curve, width: F32 }

pub fn Chart.stroke_of(self, arrow: Arrow) -> Stroke {
  (from, to) = (pixel_of(@camera, arrow.from.at), pixel_of(@camera, arrow.to.at))
  whole = Curve { from, pull: from.mix(to, 0.5) + (to - from).perpendicular() * (bow * 2), to }
  width = (0.6 + sqrt(F32(arrow.drops)) * 1.15) * sqrt(@zoom).clamp(0.7, 1.4)
  start = min(arrow.from.radius * @zoom * 0.6 / whole.length(), 0.25)
  edge = max(1 - arrow.to.radius * @zoom * 1.05 / whole.length(), 0.6)

  // It stops short of a sign that would hide its head, unless that would leave too little of it.
  ends = List.filled_by(stops, k => shading.mix(edge, start + 0.3, F32(k) / F32(stops)))
  end = ends.first_where(share => {
    head = head_box(whole.at(share), whole.heading(share), width)
    not @signs.any(sign => sign.overlaps(head))
  }) else edge

  Stroke { arrow, curve: whole.part(start, end), width }
}

fn head_length(width: F32) -> F32 { width * 1.3 + 7 }

fn head_box(tip: Vec2, heading: Vec2, width: F32) -> Box {
  length = head_length(width)
  Box { middle: tip - heading * (length / 2), size: vec2(length, length) * 0.8 }
}

// The shaft swells from its tail to its head.
pub fn Stroke.path(self) -> Text {
  length = @curve.length()
  shaft = @curve.part(0, max(1 - head_length(@width) * 0.7 / length, 0.1))
  tail = shaft.heading(0).perpendicular() * (@width * 0.15)
  waist = shaft.heading(0.5).perpendicular() * (@width * 0.45)
  neck = shaft.heading(1).perpendicular() * (@width * 0.5)
  var path = "M{xy(shaft.from + tail)}Q{xy(shaft.pull + waist)} {xy(shaft.to + neck)}"
    + "L{xy(shaft.to - neck)}Q{xy(shaft.pull - waist)} {xy(shaft.from - tail)}Z"
  heads = (length / head_spacing).to_int_clamped(1, stops)
  for k in 1..=heads {
    share = F32(k) / F32(heads)
    path += head_path(@curve.at(share), @curve.heading(share), @width)
  }

  path
}

fn head_path(tip: Vec2, heading: Vec2, width: F32) -> Text {
  (back, aside) = (heading * head_length(width), heading.perpendicular() * (width * 0.85 + 3.5))
  "M{xy(tip)}L{xy(tip - back - aside)} {xy(tip - back * 0.78)} {xy(tip - back + aside)}Z"
}

fn xy(at: Vec2) -> Text { "{at.x.to_fixed(1)} {at.y.to_fixed(1)}" }

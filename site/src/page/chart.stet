// The shapes of the supply map, in the window's pixels.
import shading { Vec2, sqrt, vec2 }
import widgets/floating { Align, Placement, Side }
import ./camera { Camera }
import ./report { Suburb }
import ./supplies { Arrow, Line }

// An arrow bows aside by this share of its length, to keep off the road that its ants are on.
const bow: F32 = 0.11

// A long arrow has a head this often, since its end may be out of sight.
const head_spacing: F32 = 260

// The number of places along a curve that are tried for anything that has to fit there.
const stops = 24

pub data Box { middle: Vec2, size: Vec2 }

pub fn Box.overlaps(self, other: Box) -> Bool {
  gap = (@middle - other.middle).abs() * 2 - @size - other.size
  gap.x < 0 and gap.y < 0
}

fn Box.is_clear_of(self, others: [Box]) -> Bool { not others.any(other => @overlaps(other)) }

// A quadratic Bézier curve.
data Curve { from: Vec2, pull: Vec2, to: Vec2 }

fn Curve.at(self, share: F32) -> Vec2 { @blend(share, share) }

fn Curve.part(self, from: F32, to: F32) -> Curve {
  Curve { from: @at(from), pull: @blend(from, to), to: @at(to) }
}

fn Curve.blend(self, first: F32, second: F32) -> Vec2 {
  @from.mix(@pull, first).mix(@pull.mix(@to, first), second)
}

fn Curve.heading(self, share: F32) -> Vec2 {
  (@pull - @from).mix(@to - @pull, share).normalize_or_zero()
}

fn Curve.length(self) -> F32 { (@to - @from).length() }

// A box around each of its `stops` stretches.
fn Curve.boxes(self) -> List<Box> {
  List.filled_by(stops, k => {
    (from, to) = (@at(F32(k) / F32(stops)), @at(F32(k + 1) / F32(stops)))
    Box { middle: from.mix(to, 0.5), size: (to - from).abs() + 8 }
  })
}

// What the map is drawn around. `zoom` is the pixels to each of the land's units.
pub type Chart { camera: Camera, window: Vec2, zoom: F32, signs: List<Box>, domes: List<Box> }

pub fn Chart.new(camera: Camera, suburbs: [Suburb]) -> Chart {
  window = vec2(F32(camera.width), F32(camera.height))
  zoom = window.x / camera.in_view().size.x
  domes = suburbs.map(suburb => Box {
    middle: pixel_of(camera, suburb.at),
    size: vec2(1.5, 1.2) * (suburb.radius * zoom),
  })

  Chart { camera, window, zoom, domes, signs: suburbs.map(suburb => sign_of(suburb, camera)) }
}

fn pixel_of(camera: Camera, at: Vec2) -> Vec2 {
  (x, y) = camera.to_window(at)
  vec2(F32(x), F32(y))
}

// This follows `.sign` in style.css, with room for a wide font.
fn sign_of(suburb: Suburb, camera: Camera) -> Box {
  Box {
    middle: pixel_of(camera, suburb.foot()) + vec2(0, 13),
    size: vec2(F32(suburb.sign().size) * 7 + 18, 23),
  }
}

// A line stops just inside its mound, and has a dot at the foot of its tree.
pub fn Chart.line_path(self, line: Line) -> Text {
  (foot, mound) = (pixel_of(@camera, line.foot), pixel_of(@camera, line.to.at))
  end = mound + (foot - mound).normalize_or_zero() * (line.to.radius * @zoom * 0.6)
  dot = vec2((@zoom * 3).clamp(1.5, 5), 0)
  arc = "A{xy(vec2(dot.x, dot.x))} 0 0 0"
  "M{xy(foot - dot)}{arc} {xy(foot + dot)}{arc} {xy(foot - dot)}M{xy(foot)}L{xy(end)}"
}

pub data Stroke { arrow: Arrow, curve: Curve, width: F32 }

pub fn Chart.stroke_of(self, arrow: Arrow) -> Stroke {
  (from, to) = (pixel_of(@camera, arrow.from.at), pixel_of(@camera, arrow.to.at))
  whole = Curve { from, pull: from.mix(to, 0.5) + (to - from).perpendicular() * (bow * 2), to }
  width = (0.6 + sqrt(F32(arrow.drops)) * 1.15) * sqrt(@zoom).clamp(0.6, 1.4)
  start = min(arrow.from.radius * @zoom * 0.6 / whole.length(), 0.25)
  edge = max(1 - arrow.to.radius * @zoom * 1.05 / whole.length(), 0.6)

  // It stops short of a sign that would hide its head, unless that would leave too little of it.
  ends = List.filled_by(stops, k => shading.mix(edge, start + 0.3, F32(k) / F32(stops)))
  end = ends.first_where(share => {
    head = head_box(whole.at(share), whole.heading(share), width)
    not @signs.any(sign => sign.overlaps(head))
  }) else edge

  Stroke { arrow, curve: whole.part(start, end), width }
}

fn head_length(width: F32) -> F32 { width * 1.3 + 7 }

fn head_box(tip: Vec2, heading: Vec2, width: F32) -> Box {
  length = head_length(width)
  Box { middle: tip - heading * (length / 2), size: vec2(length, length) * 0.8 }
}

// The shaft swells from its tail to its head.
pub fn Stroke.path(self) -> Text {
  length = @curve.length()
  shaft = @curve.part(0, max(1 - head_length(@width) * 0.7 / length, 0.1))
  tail = shaft.heading(0).perpendicular() * (@width * 0.15)
  waist = shaft.heading(0.5).perpendicular() * (@width * 0.45)
  neck = shaft.heading(1).perpendicular() * (@width * 0.5)
  var path = "M{xy(shaft.from + tail)}Q{xy(shaft.pull + waist)} {xy(shaft.to + neck)}"
    + "L{xy(shaft.to - neck)}Q{xy(shaft.pull - waist)} {xy(shaft.from - tail)}Z"
  heads = (length / head_spacing).to_int_clamped(1, stops)
  for k in 1..=heads {
    share = F32(k) / F32(heads)
    path += head_path(@curve.at(share), @curve.heading(share), @width)
  }

  path
}

fn head_path(tip: Vec2, heading: Vec2, width: F32) -> Text {
  (back, aside) = (heading * head_length(width), heading.perpendicular() * (width * 0.85 + 3.5))
  "M{xy(tip)}L{xy(tip - back - aside)} {xy(tip - back * 0.78)} {xy(tip - back + aside)}Z"
}

fn xy(at: Vec2) -> Text { "{at.x.to_fixed(1)} {at.y.to_fixed(1)}" }

// `anchor` is the place on its arrow that a label belongs to. It's the label's middle too, unless
// there was no room there.
pub data Label { drops: Int, box: Box, anchor: Vec2 }

// Labels each stroke, clear of the signs, the arrows' heads and the other labels. Earlier strokes
// get the first choice. `panels` are the parts of the window that the map can't be seen in.
pub fn Chart.labels_for(self, strokes: [Stroke], panels: [Box]) -> List<Label> {
  heads = strokes.map(stroke => head_box(stroke.curve.to, stroke.curve.heading(1), stroke.width))
  shafts = strokes.flat_map(stroke => stroke.curve.boxes())
  var taken = @signs + heads, labels = List<Label>()
  for k, stroke in strokes {
    // On a mound, or where arrows cross, it would be hard to tell whose label it was.
    clutter = [@domes[..], shafts[..k * stops], shafts[(k + 1) * stops..]]
    label = @label_for(stroke, taken, clutter, panels)
    taken.push(label.box)
    labels.push(label)
  }

  labels
}

// From far away, labels are a little smaller.
pub fn Chart.label_scale(self) -> F32 { (@zoom + 0.4).clamp(0.85, 1) }

// The best place is the middle of as much of the arrow as can be seen. Failing that, it goes
// anywhere on the arrow, or else as close beside it as there's room.
fn Chart.label_for(self, stroke: Stroke, taken: [Box], clutter: [[Box]], panels: [Box]) -> Label {
  drops = stroke.arrow.drops
  size = vec2(F32("{drops}".size) * 7.5 + 11, 17) * @label_scale()
  inset = Box { middle: @window / 2, size: @window - size * 2 }
  along =
    List.filled_by(stops - 1, k => Box { middle: stroke.curve.at(F32(k + 1) / F32(stops)), size })
  in_view = from_the_middle(along.filter(box => box.overlaps(inset) and box.is_clear_of(panels)))
  for box in in_view {
    if box.is_clear_of(taken) and clutter.all(others => box.is_clear_of(others)) {
      return Label { drops, box, anchor: box.middle }
    }
  }

  places = in_view + from_the_middle(along)
  sideways = stroke.curve.heading(0.5).perpendicular() * 9
  var round = 0
  loop {
    for place in places {
      box = Box { middle: place.middle + sideways * F32(alternating(round)), size }
      if box.is_clear_of(taken) { return Label { drops, box, anchor: place.middle } }
    }

    round += 1
  }
}

fn from_the_middle(boxes: [Box]) -> List<Box> {
  List.filled_by(boxes.size, k => boxes[(boxes.size - 1) / 2 + alternating(k)])
}

// 0, 1, -1, 2, -2 and so on.
fn alternating(k: Size) -> Int {
  if k % 2 == 1 { (k + 1) / 2 } else { -k / 2 }
}

const note_gap = 24

// Where a tree's note can go, and which way its middle then is from the pointer.
table Berth | side: Side | align: Align | x: F32 | y: F32 {
  above     | :top       | :center      | 0.0    | -1.0
  top_right | :right     | :end         | 1.0    | -1.0
  top_left  | :left      | :end         | -1.0   | -1.0
  low_right | :right     | :start       | 1.0    | 1.0
  low_left  | :left      | :start       | -1.0   | 1.0
  below     | :bottom    | :center      | 0.0    | 1.0
}

// The place beside the pointer where a note with this many rows would hide the fewest panels, and
// then the fewest signs.
pub fn Chart.place_note(self, pointer: Vec2, rows: Size, panels: [Box]) -> Placement {
  size = vec2(170, 56 + F32(rows) * 18)
  best = Berth.all.min_by(berth => {
    gap = if berth.align == :center { vec2(0, note_gap) } else { vec2(note_gap, 0) }
    note = Box { middle: pointer + vec2(berth.x, berth.y) * (size / 2 + gap), size }
    (panels.count(panel => panel.overlaps(note)), @signs.count(sign => sign.overlaps(note)))
  }) else panic("there are berths")

  Placement { side: best.side, align: best.align, gap: note_gap }
}

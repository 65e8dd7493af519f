import extra/gestures
import ../life/world { World }
import ./report { report_on }

test "each arrow runs from its giver to its taker, and is wider for more, at any zoom" {
  world = World.established(1)
  report = report_on(world)
  (width, height) = each((1280, 800), (390, 800), (844, 390))
  var view = Camera.new(world.center(), width, height)
  view.move(gestures.Motion { x: 200, y: 200, scale: each(0.1, 1.0, 10.0) })
  chart = Chart(view, report.suburbs)
  strokes = supplies.map_of(report, none).arrows.map(arrow => chart.stroke_of(arrow))
  for stroke in strokes {
    (giver, taker) = (pixel_of(view, stroke.arrow.from.at), pixel_of(view, stroke.arrow.to.at))
    (tail, tip) = (stroke.curve.from, stroke.curve.to)
    expect (tail - giver).length() < (tail - taker).length()
    expect (tip - taker).length() < (tail - taker).length() - head_length(stroke.width)
    expect strokes.all(
      other => (other.width < stroke.width) == (other.arrow.drops < stroke.arrow.drops)
    )
  }
}

test "as the colony creeps, every arrow has a label near it that's clear of the signs" {
  set_time_limit(5m)
  var world = World.established(each(1, 2, 3))
  for _ in 0..100 {
    world.run_for(10)
    report = report_on(world)
    for (width, height, scale) in [(844, 390, 0.1), (390, 800, 1.0), (1280, 800, 10.0)] {
      var view = Camera.new(world.center(), width, height)
      view.move(gestures.Motion { x: 200, y: 200, scale })
      chart = Chart(view, report.suburbs)
      strokes = supplies.map_of(report, none).arrows.map(arrow => chart.stroke_of(arrow))
      labels = chart.labels_for(strokes, [])
      expect labels.map(label => label.drops) == strokes.map(stroke => stroke.arrow.drops)
      for label in labels {
        expect label.box.is_clear_of(chart.signs)
        expect (label.box.middle - label.anchor).length() < 200
      }
    }
  }
}

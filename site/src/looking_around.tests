// Moving the camera by a drag, a pinch, the wheel, the keys or the buttons.
import test_tabs { css, wait }
import ./viewing { Viewing, anywhere, brightness }

// viewing.tests says why these tests set a time limit.
with test_tabs

test "dragging moves the picture, and stops the camera from following the colony" {
  set_time_limit(16m)
  page = viewing.open()
  tab = page.tab
  page.redraw()
  before = List.filled_by(5, k => tab.color_at(css("canvas"), 400 + F64(k) * 40, 300))
  expect tab.attribute("Follow the colony", "aria-pressed") == "true"

  tab.point_at(css("canvas"), 500, 320)
  tab.pointer_down()
  tab.point_at(css("canvas"), 460, 320)
  tab.pointer_up()
  page.redraw()
  expect tab.attribute("Follow the colony", "aria-pressed") == "false"

  // The vignette doesn't move, so the colors change a little.
  for k, color in before {
    moved = tab.color_at(css("canvas"), 360 + F64(k) * 40, 300)
    expect (brightness(moved) - brightness(color)).abs() <= 3
  }
}

test "a sign can be dragged, and a click, a tap or Enter on it still opens and closes its card" {
  set_time_limit(16m)
  page = viewing.open(width: 1280, height: 800)
  tab = page.tab
  is_touch = each(false, true)
  before = tab.bounding_box("Needle Hill")
  page.drag(before.x + 30, before.y + 10, -120, -40, is_touch)
  after = tab.bounding_box("Needle Hill")
  expect (after.x - before.x).is_near(-120, 1) and (after.y - before.y).is_near(-40, 1)
  expect page.card() is none

  for way in ["enter", "click", "tap"] {
    for card in [some("Needle Hill"), none] {
      match way {
        "click" => tab.click(css(".sign", text: "Needle Hill"))
        "tap" => tab.tap(css(".sign", text: "Needle Hill"))
        else => tab.press_in(css(".sign", text: "Needle Hill"), way)
      }

      wait(50ms)
      expect page.card() == card
    }
  }
}

fn expect_drag(page: Viewing, x: F64, y: F64, dx: F64, dy: F64, is_touch: Bool) {
  before = page.tab.bounding_box("Bilberry End")
  page.drag(x, y, dx, dy, is_touch)
  after = page.tab.bounding_box("Bilberry End")
  expect (after.x - before.x).is_near(dx, 1) and (after.y - before.y).is_near(dy, 1)
  expect page.card() is none and page.refused_tools().is_empty()
}

test "a drag from any sign, even a ruin's, moves the forest that far and does nothing else" {
  set_time_limit(16m)
  var page = viewing.open(width: 1280, height: 800)
  tab = page.tab
  page.hold_still()
  page.play_until(259)
  tab.set_frame_rate(60)
  tab.press("f")
  expect tab.count(css(".sign.ruin")) == 1

  // The shorter drags end on the sign, and are so short that a browser would take them for taps.
  is_touch = each(false, true)
  for (x, y) in page.middles(".sign").filter(((_, y)) => y < 680) {
    for (dx, dy) in [(-12.0, 0.0), (-60.0, -40.0)] {
      expect_drag(page, x, y, dx, dy, is_touch)
      expect_drag(page, x + dx, y + dy, -dx, -dy, is_touch)
    }
  }
}

test "a finger whose sign has gone from under it isn't taken to be down for ever" {
  set_time_limit(16m)
  var page = viewing.open(width: 1280, height: 800, is_touch: true)
  tab = page.tab
  page.hold_still()
  page.play_until(259)
  (ruin, button) = (page.middles(".sign.ruin")[0], page.middles(".tools")[0])
  tab.finger_down(anywhere, ruin.0, ruin.1)
  page.play_until(439)
  expect tab.count(css(".sign", showing: "Needle Hill")) == 0

  tab.finger_move(anywhere, button.0, button.1)
  tab.finger_up()
  before = tab.bounding_boxes(css(".sign"))
  page.drag(100, 400, -60, 0, true)
  for k, sign in tab.bounding_boxes(css(".sign")) {
    expect sign.x.is_near(before[k].x - 60, 1) and sign.y == before[k].y
  }
}

test "the title panel and the hint can be dragged and pinched, as the forest can" {
  set_time_limit(16m)
  page = viewing.open()
  tab = page.tab
  (x, y) = page.middles(each(".masthead", ".hint"))[0]
  sign = tab.bounding_box("Needle Hill")
  tab.point_at(anywhere, x, y)
  tab.pointer_down()
  tab.point_at(anywhere, x - 30, y - 20)
  tab.point_at(anywhere, x - 120, y - 40)
  tab.pointer_up()
  expect tab.bounding_box("Needle Hill").x.is_near(sign.x - 120, 1)
  expect tab.bounding_box("Needle Hill").y.is_near(sign.y - 40, 1)

  // One finger is on the panel, and the other on the ground.
  gap = page.closeness()
  tab.finger_down(anywhere, x, y)
  tab.finger_down(anywhere, x + 300, y, finger: 2)
  tab.finger_move(anywhere, x - 100, y)
  tab.finger_up()
  tab.finger_up(finger: 2)
  expect (page.closeness() / gap).is_near(4.0 / 3, 0.02)
}

test "a pinch with one finger on a sign zooms, and uses no tool and opens no card" {
  set_time_limit(16m)
  var page = viewing.open(width: 390, height: 800, is_touch: true)
  tab = page.tab
  tab.press("c")
  before = page.closeness()
  places = [(230.0, 560.0), (213.0, 446.0)]
  for k in each([0, 1], [1, 0]) {
    tab.finger_down(anywhere, places[k].0, places[k].1, finger: k + 1)
  }

  tab.finger_move(anywhere, 213, 300, finger: 2)
  for finger in each([1, 2], [2, 1]) { tab.finger_up(finger: finger) }
  wait(50ms)
  expect (page.closeness() / before).is_near(2.26, 0.02) and page.card() is none
  page.expect_untouched()
}

test "a pinch from two signs zooms the forest, and not the page" {
  set_time_limit(16m)
  page = viewing.open(width: 390, height: 800, is_touch: true)
  tab = page.tab
  (before, controls) = (page.closeness(), tab.bounding_boxes(css(".glass")))
  tab.finger_down(anywhere, 60, 296)
  tab.finger_down(anywhere, 213, 446, finger: 2)
  tab.finger_move(anywhere, 293, 526, finger: 2)
  expect (page.closeness() / before).is_near(1.53, 0.02)
  expect tab.bounding_boxes(css(".glass")) == controls

  tab.finger_up()
  tab.finger_up(finger: 2)
  wait(50ms)
  expect page.card() is none
}

test "the wheel zooms while the pointer is over a mound's sign" {
  set_time_limit(16m)
  tab = viewing.open().tab
  before = tab.bounding_box("Amber Row").x
  tab.scroll_by("Needle Hill", 0, -100)
  expect tab.bounding_box("Amber Row").x < before - 50
}

test "the wheel zooms about the pointer while that's over the title panel or the hint" {
  set_time_limit(16m)
  page = viewing.open()
  panel = each(".masthead", ".hint")
  (sign, gap) = (page.tab.bounding_box("Amber Row"), page.closeness())
  (x, _) = page.middles(panel)[0]
  page.tab.scroll_by(css(panel), 0, -100)
  growth = page.closeness() / gap
  expect growth > 1.1
  expect (page.tab.bounding_box("Amber Row").x + sign.width / 2 - x).is_near(
    (sign.x + sign.width / 2 - x) * growth,
    3,
  )
}

test "the arrow keys still look around after a tool has been picked up" {
  set_time_limit(16m)
  tab = viewing.open().tab
  tab.click("Fell")
  before = tab.bounding_box("Needle Hill").x
  tab.press("right")
  expect tab.bounding_box("Needle Hill").x.is_near(before - 96, 1)
}

test "the keys pan and zoom whichever control has the focus, and the wheel zooms over every sign" {
  set_time_limit(16m)
  page = viewing.open()
  tab = page.tab
  tab.click("Needle Hill")
  tab.focus("Needle Hill")
  for _ in 0..tab.count(css("button")) {
    for (there, back) in [("right", "left"), ("+", "-")] {
      before = tab.bounding_box("Amber Row").x
      tab.press(there)
      expect tab.bounding_box("Amber Row").x < before - 20
      tab.press(back)
    }

    tab.press("tab")
  }

  for name in tab.texts(css(".sign")) {
    // The toolbar is in front of that one.
    if name == "Fern Rise" { continue }
    before = page.closeness()
    tab.scroll_by(name, 0, -100)
    expect page.closeness() > before + 20
    tab.scroll_by(name, 0, 100)
  }
}

test "the zoom buttons go in steps of 1.5, from half as close as the opening view to 4.5 times" {
  set_time_limit(16m)
  page = viewing.open(width: 1280, height: 800)
  tab = page.tab
  opening = page.closeness()
  tab.click("Zoom in")
  expect (page.closeness() / opening).is_near(1.5, 0.01)
  expect tab.attribute("Follow the colony", "aria-pressed") == "false"
  tab.click("Zoom out")
  expect page.closeness().is_near(opening, 1)

  for _ in 0..8 { tab.click("Zoom in") }
  expect (page.closeness() / opening).is_near(4.5, 0.01)
  for _ in 0..12 { tab.click("Zoom out") }
  expect (page.closeness() / opening).is_near(0.5, 0.01)
}

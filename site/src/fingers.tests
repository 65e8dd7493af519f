// Drags, pinches and taps, as the page hears them.
import test_tabs { BrowserTab, css, wait }
import ./life/tools { Tool }
import ./viewing { Viewing }

with test_tabs

const anywhere = css("body")

test "a pinch with one finger on a sign zooms, and uses no tool and opens no card" {
  set_time_limit(16m)
  var page = viewing.open(width: 390, height: 800, is_touch: true)
  tab = page.tab
  tab.press("c")
  before = page.closeness()
  places = [(230.0, 560.0), (213.0, 446.0)]
  for k in each([0, 1], [1, 0]) {
    tab.finger_down(anywhere, places[k].0, places[k].1, finger: k + 1)
  }

  tab.finger_move(anywhere, 213, 300, finger: 2)
  for finger in each([1, 2], [2, 1]) { tab.finger_up(finger: finger) }
  wait(50ms)
  expect (page.closeness() / before).is_near(2.26, 0.02) and page.card() is none
  page.expect_untouched()
}

test "a pinch from two signs zooms the forest, and not the page" {
  set_time_limit(16m)
  page = viewing.open(width: 390, height: 800, is_touch: true)
  tab = page.tab
  (before, controls) = (page.closeness(), tab.bounding_boxes(css(".glass")))
  tab.finger_down(anywhere, 60, 296)
  tab.finger_down(anywhere, 213, 446, finger: 2)
  tab.finger_move(anywhere, 293, 526, finger: 2)
  expect (page.closeness() / before).is_near(1.53, 0.02)
  expect tab.bounding_boxes(css(".glass")) == controls

  tab.finger_up()
  tab.finger_up(finger: 2)
  wait(50ms)
  expect page.card() is none
}

test "a sign can be dragged, and a click, a tap or Enter on it still opens and closes its card" {
  set_time_limit(16m)
  page = viewing.open(width: 1280, height: 800)
  tab = page.tab
  is_touch = each(false, true)
  before = tab.bounding_box("Needle Hill")
  page.drag(before.x + 30, before.y + 10, -120, -40, is_touch)
  after = tab.bounding_box("Needle Hill")
  expect (after.x - before.x).is_near(-120, 1) and (after.y - before.y).is_near(-40, 1)
  expect page.card() is none

  for way in ["enter", "click", "tap"] {
    for card in [some("Needle Hill"), none] {
      match way {
        "click" => tab.click(css(".sign", text: "Needle Hill"))
        "tap" => tab.tap(css(".sign", text: "Needle Hill"))
        else => tab.press_in(css(".sign", text: "Needle Hill"), way)
      }

      wait(50ms)
      expect page.card() == card
    }
  }
}

// At 1280 by 800, Fell says here that there's no tree, which shows that it has been used.
const bare_ground = (545.0, 410.0)

test "a finger on the ground uses no tool if another was down meanwhile, wherever that was" {
  set_time_limit(16m)
  page = viewing.open(width: 1280, height: 800, is_touch: true)
  tab = page.tab
  tab.press("f")
  tab.press_in("Needle Hill", "enter")
  (lands, lifts) = (each([0, 1], [1, 0]), each([0, 1], [1, 0]))
  for other in page.middles("canvas, .glass, .sign, .send, button[aria-label='Close']") {
    places = [bare_ground, other]
    for k in lands {
      tab.finger_down(anywhere, places[k].0, places[k].1, finger: k + 1)
    }

    for k in lifts { tab.finger_up(finger: k + 1) }
    expect page.refused_tools().is_empty()
    expect page.card() == "Needle Hill" and tab.is_visible("Send for food")
  }

  tab.finger_down(anywhere, bare_ground.0, bare_ground.1)
  tab.finger_up()
  expect page.refused_tools() == [:axe]
}

test "a drag from any sign, even a ruin's, moves the forest that far and does nothing else" {
  set_time_limit(16m)
  var page = viewing.open(width: 1280, height: 800)
  tab = page.tab
  page.hold_still()
  page.play_until(259)
  tab.set_frame_rate(60)
  tab.press("f")
  expect tab.count(css(".sign.ruin")) == 1

  // The shorter drags end on the sign, and are so short that a browser would take them for taps.
  is_touch = each(false, true)
  for (x, y) in page.middles(".sign").filter(((_, y)) => y < 680) {
    for (dx, dy) in [(-12.0, 0.0), (-60.0, -40.0)] {
      expect_drag(page, x, y, dx, dy, is_touch)
      expect_drag(page, x + dx, y + dy, -dx, -dy, is_touch)
    }
  }
}

fn expect_drag(page: Viewing, x: F64, y: F64, dx: F64, dy: F64, is_touch: Bool) {
  before = page.tab.bounding_box("Bilberry End")
  page.drag(x, y, dx, dy, is_touch)
  after = page.tab.bounding_box("Bilberry End")
  expect (after.x - before.x).is_near(dx, 1) and (after.y - before.y).is_near(dy, 1)
  expect page.card() is none and page.refused_tools().is_empty()
}

test "a finger whose sign has gone from under it isn't taken to be down for ever" {
  set_time_limit(16m)
  var page = viewing.open(width: 1280, height: 800, is_touch: true)
  tab = page.tab
  page.hold_still()
  page.play_until(259)
  (ruin, button) = (page.middles(".sign.ruin")[0], page.middles(".tools")[0])
  tab.finger_down(anywhere, ruin.0, ruin.1)
  page.play_until(439)
  expect tab.count(css(".sign", showing: "Needle Hill")) == 0

  tab.finger_move(anywhere, button.0, button.1)
  tab.finger_up()
  before = tab.bounding_boxes(css(".sign"))
  page.drag(100, 400, -60, 0, true)
  for k, sign in tab.bounding_boxes(css(".sign")) {
    expect sign.x.is_near(before[k].x - 60, 1) and sign.y == before[k].y
  }
}

// A browser follows a tap with a click, on whatever is under the finger by then. A slow device
// draws the card in between, but a test's frames can't come there. So the keys open it just before.
fn tap_as_card_opens(tab: BrowserTab, x: F64, y: F64, mound: Str) {
  tab.finger_down(anywhere, x, y)
  tab.press_in(css(".sign", text: mound), "enter")
  tab.finger_up()
  wait(50ms)
}

test "a tap on a mound opens its card and does no more, however soon the card is there" {
  set_time_limit(16m)
  page = viewing.open(width: 390, height: 800, is_touch: true)
  tab = page.tab
  (mound, x, y) = each(("Cone Cross", 322.0, 64.0), ("Needle Hill", 213.0, 375.0))
  tap_as_card_opens(tab, x, y, mound)
  expect page.card() == mound and tab.is_visible("Send for food")

  tab.tap("Close")
  tab.finger_down(anywhere, x, y)
  tab.finger_up()
  wait(1s)
  expect page.card() == mound and tab.is_visible("Send for food")

  tab.tap("Send for food")
  wait(50ms)
  expect tab.texts(css(".send"))[0].ends_with(": 20 to go")
}

test "a finger presses no button of a card that wasn't there when it landed, whatever it landed on" {
  set_time_limit(16m)
  page = viewing.open(width: 390, height: 800, is_touch: true)
  tab = page.tab
  tab.press_in("Lichen Park", "enter")
  card = tab.bounding_box(css(".mound-card"))
  buttons = page.middles(".mound-card button").filter(((_, y)) => y < card.y + card.height)
  expect buttons.size >= 3
  for (x, y) in buttons {
    tab.press_in("Close", "enter")
    tap_as_card_opens(tab, x, y, "Lichen Park")
    expect page.card() == "Lichen Park" and tab.is_visible("Send for food")
  }

  // A tap on a sign opens that sign's card, though "Send for food" has come between.
  tab.press_in("Close", "enter")
  page.drag(200, 500, 120, buttons[1].1 - 446, true)
  sign = tab.bounding_box("Needle Hill")
  tap_as_card_opens(tab, sign.x + sign.width / 2, sign.y + sign.height / 2, "Lichen Park")
  expect page.card() == "Needle Hill" and tab.is_visible("Send for food")
  tab.press_in("Lichen Park", "enter")
  expect tab.is_visible("Send for food")
}

test "a tap that closes the field guide or a card does nothing to what was behind it" {
  set_time_limit(16m)
  var page = viewing.open(width: 1280, height: 800, is_touch: true)
  tab = page.tab
  tab.press("f")
  for (x, y) in [(40.0, 400.0), page.middles(".sign").last() else panic("no signs")] {
    tab.press("?")
    guide = tab.bounding_box(css("dialog"))
    tab.finger_down(css("dialog"), x - guide.x, y - guide.y)
    tab.finger_up()
    expect page.refused_tools().is_empty() and page.card() is none and tab.count(css("dialog")) == 0
  }

  tab.press("c")
  tab.tap("Needle Hill")
  tab.tap("Close")
  wait(50ms)
  expect page.card() is none
  page.expect_untouched()
}

// A browser counts a finger that's just beside a button as on it.
test "a tap at any distance from a sign opens its card or uses the tool, and never both" {
  set_time_limit(16m)
  page = viewing.open(width: 1280, height: 800, is_touch: true)
  tab = page.tab
  tab.set_frame_rate(4)
  tab.press("f")
  sign = tab.bounding_box("Bilberry End")
  for gap in [-3.0, 1.0, 4.0, 8.0, 14.0, 30.0] {
    tab.finger_down(anywhere, sign.x + sign.width + gap, sign.y + 14)
    tab.finger_up()
    wait(300ms)
    is_open = page.card() == "Bilberry End"
    expect page.refused_tools() == (if is_open { [] } else { [Tool.axe] })
    if is_open { tab.press_in("Close", "enter") } else { wait(3s) }
  }
}

// Drags, pinches and taps, as the page hears them.
import test_tabs { BrowserTab, css, wait }
import ./viewing { Viewing }

with test_tabs

const anywhere = css("body")

// How far apart two signs are, which grows as the view gets closer.
fn closeness(tab: BrowserTab) -> F64 {
  tab.bounding_box("Needle Hill").y - tab.bounding_box("Bilberry End").y
}

test "a pinch with one finger on a sign zooms, and uses no tool and opens no card" {
  set_time_limit(16m)
  var page = viewing.open(width: 390, height: 800, is_touch: true)
  tab = page.tab
  tab.press("c")
  before = closeness(tab)
  places = [(230.0, 560.0), (213.0, 446.0)]
  for k in each([0, 1], [1, 0]) {
    tab.finger_down(anywhere, places[k].0, places[k].1, finger: k + 1)
  }

  tab.finger_move(anywhere, 213, 300, finger: 2)
  for finger in each([1, 2], [2, 1]) { tab.finger_up(finger: finger) }
  wait(50ms)
  expect (closeness(tab) / before).is_near(2.26, 0.02) and page.card() is none
  page.expect_untouched()
}

test "a pinch from two signs zooms the forest, and not the page" {
  set_time_limit(16m)
  page = viewing.open(width: 390, height: 800, is_touch: true)
  tab = page.tab
  (before, controls) = (closeness(tab), tab.bounding_boxes(css(".glass")))
  tab.finger_down(anywhere, 60, 296)
  tab.finger_down(anywhere, 213, 446, finger: 2)
  tab.finger_move(anywhere, 293, 526, finger: 2)
  expect (closeness(tab) / before).is_near(1.53, 0.02)
  expect tab.bounding_boxes(css(".glass")) == controls

  tab.finger_up()
  tab.finger_up(finger: 2)
  wait(50ms)
  expect page.card() is none
}

test "a sign can be dragged, and a click, a tap or Enter on it still opens and closes its card" {
  set_time_limit(16m)
  page = viewing.open(width: 1280, height: 800)
  tab = page.tab
  is_touch = each(false, true)
  before = tab.bounding_box("Needle Hill")
  page.drag(before.x + 30, before.y + 10, -120, -40, is_touch)
  after = tab.bounding_box("Needle Hill")
  expect (after.x - before.x).is_near(-120, 1) and (after.y - before.y).is_near(-40, 1)
  expect page.card() is none

  for way in ["enter", "click", "tap"] {
    for card in [some("Needle Hill"), none] {
      match way {
        "click" => tab.click(css(".sign", text: "Needle Hill"))
        "tap" => tab.tap(css(".sign", text: "Needle Hill"))
        else => tab.press_in(css(".sign", text: "Needle Hill"), way)
      }

      wait(50ms)
      expect page.card() == card
    }
  }
}

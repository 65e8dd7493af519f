// The camera following the colony, as the page shows it. page/camera.tests tries many more forests.
import test_tabs { BoundingBox, BrowserTab, css, wait }
import ./viewing { Viewing }

// viewing.tests says why these tests set a time limit.
with test_tabs

test "on a phone, the camera is with the biggest mounds at second 1,080, and changes nothing" {
  set_time_limit(16m)
  var page = viewing.open(width: 390, height: 800, is_touch: true)
  page.play_until(1080)
  for name in ["Toadstool Close", "Thatch Gardens"] {
    sign = page.tab.bounding_box(name)
    expect 0 < sign.x + sign.width / 2 < 390 and 60 < sign.y < 800
  }

  page.play_until(1200)
  page.expect_opening_forest_at_1200()
}

fn signs_in_view(page: Viewing) -> Int {
  window = BoundingBox { x: 0, y: 0, width: F64(page.width), height: F64(page.height) }
  page.tab.bounding_boxes(css(".sign")).count(sign => sign.overlaps(window))
}

test "following the colony shows it while the world is paused" {
  set_time_limit(16m)
  page = viewing.open()
  tab = page.tab
  tab.set_frame_rate(4)
  (signs, figures) = (tab.bounding_boxes(css(".sign")), page.tally())
  wait(5s)
  expect tab.bounding_boxes(css(".sign")) == signs

  for _ in 0..12 { tab.press("right") }
  expect signs_in_view(page) == 0
  if each(true, false) { tab.click("Follow the colony") } else { tab.press("h") }
  wait(2s)
  expect signs_in_view(page) == signs.size
  expect tab.is_visible("Play") and page.tally() == figures
}

fn expect_at_rest(tab: BrowserTab) {
  signs = tab.bounding_boxes(css(".sign"))
  wait(2s)
  expect tab.bounding_boxes(css(".sign")) == signs
}

test "a paused camera moves only when it's asked to, and finds the colony from anywhere" {
  set_time_limit(16m)
  (width, height) = each((390, 800), (844, 390), (1920, 1080))
  page = viewing.open(width: width, height: height)
  tab = page.tab
  tab.set_frame_rate(4)
  for (across, down, zoom) in [("right", "up", 0), ("right", "down", 6), ("left", "up", 6)] {
    for _ in 0..zoom { tab.press("+") }
    for _ in 0..25 {
      tab.press(across)
      tab.press(down)
    }

    expect_at_rest(tab)
    tab.press("h")
    wait(2s)
    expect signs_in_view(page) >= 4 and tab.is_visible("Play")

    // It's still following, and has more of the settlement's growth to catch up with.
    page.watch_for(1s, speed: "Fastest")
    tab.set_frame_rate(4)
    expect tab.attribute("Follow the colony", "aria-pressed") == "true"
    expect_at_rest(tab)
  }

  // Pausing stops it even when it has only just set off.
  for _ in 0..12 { tab.press("right") }
  signs = tab.bounding_boxes(css(".sign"))
  for key in ["p", "h", "p"] { tab.press(key) }
  wait(2s)
  expect tab.bounding_boxes(css(".sign")) == signs
}

// The camera following the colony, as the page shows it. page/camera.tests tries many more forests.
import test_tabs { css }
import ./viewing

with test_tabs

test "on a phone, the camera is with the biggest mounds at second 1,080, and changes nothing" {
  set_time_limit(16m)
  var page = viewing.open(width: 390, height: 800, is_touch: true)
  page.play_until(1080)
  for name in ["Toadstool Close", "Thatch Gardens"] {
    sign = page.tab.bounding_box(name)
    expect 0 < sign.x + sign.width / 2 < 390 and 60 < sign.y < 800
  }

  page.play_until(1200)
  expect page.tally() is ["1,435", _, "36", "27"]
}

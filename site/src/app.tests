// The page as a whole: how it opens, its figures and its controls.
import test_tabs { becomes_true, css, wait }
import ./page/report { report_on }
import ./page/supplies
import ./viewing

// viewing.tests says why these tests set a time limit.
with test_tabs

test "unless less motion is asked for, the page opens playing, following, and with Aphids in hand" {
  set_time_limit(16m)
  page = viewing.open(width: 1280, height: 800, reduces_motion: false)
  tab = page.tab
  for button in ["Normal speed", "Aphids", "Follow the colony"] {
    expect tab.attribute(button, "aria-pressed") == "true"
  }

  expect tab.attribute("Supplies", "aria-pressed") == "false" and tab.count(css(".supply-map")) == 0
  expect tab.is_visible("Pause") and page.tally() == ["1,311", "8", "7", "0"]

  // That's half way through second 239.
  wait(10500ms)
  expect page.tally() == ["1,313", "10", "9", "0"]
}

test "README.md's walk through the page goes as it says, early or late in the first minute" {
  set_time_limit(16m)
  page = viewing.open(width: 1280, height: 800, reduces_motion: false)
  tab = page.tab
  tab.set_frame_rate(4)
  wait(each(1s, 30s, 60s))
  tab.press("p")
  tab.click(css(".sign", text: "Bilberry End"))
  tab.press("s")
  expect page.card() == "Bilberry End" and not page.arrows().is_empty()

  tab.click("Send for food")
  wait(300ms)
  expect tab.has_text(css(".send"), ": 20 to go")
  tab.press("p")
  expect becomes_true(10s, () => not tab.has_text(css(".send"), ": 20 to go"))
}

test "the page counts the colony, and puts a sign under each mound" {
  set_time_limit(16m)
  page = viewing.open()
  habitat = page.world.habitat
  mound_count = habitat.colony.mounds.count(mound => mound.residents > 0)
  page.expect_true_tally()
  expect habitat.latest_events.last() is some(:founded(name, parent))
    and page.tab.texts(css(".news li"))[0] == "{parent} has founded {name}."

  expect page.tab.count(css(".sign")) == mound_count
  sign = page.tab.bounding_box("Needle Hill")
  (x, y) = page.camera.to_window(habitat.sites[0].at)
  expect (sign.x + sign.width / 2).is_near(x, 1) and y + 10 < sign.y < y + 50
}

test "the keys pick up tools, set the pace and move the camera" {
  set_time_limit(16m)
  tab = viewing.open().tab
  tab.press("f")
  expect tab.attribute("Fell", "aria-pressed") == "true"
    and tab.has_text(css(".hint"), "to fell it")
  tab.press("2")
  expect tab.attribute("Fast", "aria-pressed") == "true"
  tab.press("p")
  expect tab.is_visible("Play")

  before = tab.bounding_box("Needle Hill").x
  tab.press("right")
  expect tab.bounding_box("Needle Hill").x.is_near(before - 96, 1)
}

test "the controls fit on a phone, without overlapping" {
  set_time_limit(16m)
  tab = viewing.open().tab
  tab.resize(360, 740)
  boxes = tab.bounding_boxes(css(".glass"))
  expect boxes.size == 6
  for k, box in boxes {
    expect box.x >= 0 and box.x + box.width <= 360
    expect not boxes[..k].any(other => other.overlaps(box))
  }
}

test "the forest doesn't catch up on the time that its tab was hidden" {
  set_time_limit(16m)
  var page = viewing.open(width: 1280, height: 800)
  tab = page.tab
  tab.click("Needle Hill")
  tab.press("p")
  wait(500ms)
  tab.hide()
  wait(2m)
  tab.show()

  // It's the first frame back that would catch up.
  wait(20ms)
  tab.press("p")
  wait(50ms)

  // The card's totals tell one second from another.
  var matching_seconds = List<Int>()
  while page.world.age() < 240 {
    card = supplies.supplies_of(report_on(page.world), page.world.habitat.sites[0].serial)
    totals = [card.from_trees, card.from_neighbors, card.to_neighbors].map(drops => "{drops}")
    if page.totals() == totals { matching_seconds.push(page.world.age()) }
    page.world.run_for(1)
  }

  expect matching_seconds is [229] | [230]
}

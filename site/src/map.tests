// The supply map, as the page shows it.
import test_tabs { BoundingBox, css, wait }
import ./viewing

// viewing.tests says why these tests set a time limit.
with test_tabs

test "the map has the last minute's arrows and lines, or just those of the open card" {
  set_time_limit(16m)
  page = viewing.open(width: 1280, height: 800)
  tab = page.tab
  expect tab.count(css(".supply-map")) == 0 and tab.attribute("Supplies", "aria-pressed") == "false"
  tab.press("s")
  expect tab.attribute("Supplies", "aria-pressed") == "true" and tab.is_visible("Play")
  arrows = page.arrows()
  expect arrows.size == 15 and tab.count(css(".line")) == 41
  expect arrows.first() == "Bilberry End to Needle Hill, 77"
  expect arrows.has("Needle Hill to Amber Row, 6")
  expect not arrows.any(arrow => arrow.contains("Moss Heights") and arrow.contains("Cone Cross"))

  tab.click("Cone Cross")
  expect page.arrows() == ["Cone Cross to Needle Hill, 30", "Bilberry End to Cone Cross, 16"]
  expect tab.texts(css(".label")) == ["30", "16"]
  expect tab.count(css(".line")) == 5

  tab.click("Close")
  expect page.arrows() == arrows
  tab.click("Supplies")
  expect tab.count(css(".supply-map")) == 0
}

test "no label covers a sign or another label, at any zoom" {
  set_time_limit(16m)
  (width, height) = each((1280, 800), (390, 800), (844, 390))
  var page = viewing.open(width: width, height: height)
  tab = page.tab
  page.play_until(516)
  tab.press("s")
  tab.press("0")
  for _ in 0..7 {
    (labels, signs) = (tab.bounding_boxes(css(".label rect")), tab.bounding_boxes(css(".sign")))
    expect labels.size == tab.count(css(".arrow")) > 10
    for k, label in labels {
      expect not (signs + labels[..k]).any(other => other.overlaps(label))
    }

    tab.press("+")
  }
}

test "close up, a label moves along its arrow to where it can be seen" {
  set_time_limit(16m)
  tab = viewing.open(width: 1280, height: 800).tab
  tab.press("s")
  for _ in 0..6 { tab.press("+") }
  wait(50ms)
  label = tab.bounding_box(css(".label", text: "77"))
  expect label.overlaps(BoundingBox { x: 20, y: 20, width: 1240, height: 760 })
  expect not tab.bounding_boxes(css(".glass")).any(panel => panel.overlaps(label))
}

test "a tap goes through a label, and the arrow that's under it" {
  set_time_limit(16m)
  page = viewing.open(width: 1280, height: 800)
  page.tab.press("s")
  page.tab.press("f")
  wait(50ms)
  label = page.tab.bounding_box(css(".label", text: "77"))
  page.click_at(label.x + label.width / 2, label.y + label.height / 2)
  wait(50ms)
  expect page.tab.is_visible("There's no tree there to fell.")
}

test "the field guide explains the map" {
  set_time_limit(16m)
  tab = viewing.open().tab
  tab.click("Field guide")
  expect tab.has_text(css("dialog"), "“Supplies”, or the S key, maps the drops brought home")
}

test "a forest that's looked into goes just as one that isn't" {
  set_time_limit(16m)
  var page = viewing.open()
  tab = page.tab
  tab.press("s")
  for second in [300, 420, 540, 660, 780, 900, 1020, 1140, 1200] {
    tab.press_in(tab.texts(css(".sign"))[0], "enter")
    page.play_until(second)
    if second % 240 == 60 { tab.click("Supplies") }
  }

  page.expect_opening_forest_at_1200()
}

test "a new forest opens with its own last minute counted" {
  set_time_limit(16m)
  page = viewing.open()
  page.tab.press("s")
  arrows = page.arrows()
  for button in ["Needle Hill", "Field guide", "Start a new forest", "Start again"] {
    page.tab.click(button)
  }

  wait(50ms)
  expect page.tab.count(css(".mound-card")) == 0
  expect page.arrows().size > 0 and page.arrows() != arrows
}

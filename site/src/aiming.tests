// What a tool acts on, as the page shows it. All of these are at 1280 by 800.
import shading { Vec2 }
import test_tabs { TestColor, css, wait }
import ./life/land { distance }
import ./life/tree { Tree }
import ./viewing { Viewing, brightness, middle_of }

with test_tabs

fn open_with(key: Str) -> Viewing {
  page = viewing.open(width: 1280, height: 800)
  page.tab.press(key)
  page
}

fn tree_with_foot_near(page: Viewing, x: F64, y: F64) -> Tree {
  foot = page.camera.to_land(x, y)
  page.world.habitat.forest.trees.min_by(tree => distance(tree.at, foot)) else panic("no trees")
}

// Points at a pixel, and gives the heading of the note there, such as "Pine Sap 100%".
fn heading_at(page: Viewing, x: F64, y: F64) -> Text {
  page.tab.point_at(css("canvas"), x, y)
  page.note().first() else ""
}

// Which of the pine west of Needle Hill, the spruce beside it and the birch below Resin Green
// stand.
fn standing(page: Viewing) -> List<Str> {
  page.tab.press("s")
  page.tab.press("f")
  [("Pine", 440.0, 335.0), ("Spruce", 405.0, 500.0), ("Birch", 470.0, 640.0)]
    .filter(((kind, x, y)) => heading_at(page, x, y).starts_with(kind))
    .map(((kind, _, _)) => kind)
}

test "Fell takes the tree whose trunk or crown was clicked, even with a mound behind it" {
  set_time_limit(16m)
  (x, y, left) = each(
    (447.0, 482.0, ["Spruce", "Birch"]),
    (410.0, 490.0, ["Pine", "Birch"]),
    (490.0, 600.0, ["Pine", "Spruce"]),
  )
  page = open_with("f")
  page.click_at(x, y)
  wait(50ms)
  expect page.card() is none and standing(page) == left
}

test "a bare dome opens its card, and so does a crown in front of one with Clearing in hand" {
  set_time_limit(16m)
  (key, x, y) = each(("f", 525.0, 555.0), ("c", 490.0, 600.0))
  page = open_with(key)
  page.click_at(x, y)
  wait(50ms)
  expect page.card() == "Resin Green" and standing(page) == ["Pine", "Spruce", "Birch"]
}

test "the ring and the note show the pine whose trunk is pointed at, and Aphids encourages it" {
  set_time_limit(16m)
  page = open_with("s")
  (pine, spruce) = (tree_with_foot_near(page, 446, 498), tree_with_foot_near(page, 410, 600))
  page.redraw()
  (by_pine, by_spruce) = (page.colors_around(pine.at, 30), page.colors_around(spruce.at, 30))
  spruce_note = heading_at(page, 410, 490)
  expect heading_at(page, 447, 482).starts_with("Pine")
    and heading_at(page, 447, 482) != "Pine Sap 100%"
  page.redraw()

  // The spruce's crown and the pine's own trunk hide half of the ring.
  ringed = page.colors_around(pine.at, 30)
  expect List
      .filled_by(12, k => brightness(ringed[k]) - brightness(by_pine[k]))
      .count(gain => gain > 20)
    >= 5
  expect page.colors_around(spruce.at, 30) == by_spruce

  page.click_at(447, 482)
  expect heading_at(page, 440, 335) == "Pine Sap 100%" and heading_at(page, 410, 490) == spruce_note
}

// Leaves the mouse at a pixel, and moves the sight 200 pixels away from it.
fn aim_away_from(page: Viewing, x: F64, y: F64, way: Str) {
  page.tab.point_at(css("body"), x, y)
  for _ in 0..10 { page.tab.press("shift+{way}") }
}

test "the sight stays when a sign slides under the mouse, and U opens a clearing there" {
  set_time_limit(16m)
  page = open_with("c")
  aim_away_from(page, 530, 445, "up")
  page.tab.press("right")
  wait(500ms)
  expect page.sight() == (530.0, 245.0)

  // That fells the pine above the sight, and not the birch near the middle of the window.
  for key in ["u", "s", "f"] { page.tab.press(key) }
  expect heading_at(page, 547, 170) == "" and heading_at(page, 739, 360).starts_with("Birch")
}

test "the sight stays while the camera drifts under the mouse" {
  set_time_limit(16m)
  page = open_with("c")
  aim_away_from(page, 560, 441, "up")
  page.tab.set_frame_rate(4)
  page.tab.press("p")
  wait(5s)
  expect page.sight() == (560.0, 241.0)
}

test "the sight stays when a card opens over the mouse, until the mouse moves over the forest" {
  set_time_limit(16m)
  page = open_with("c")
  aim_away_from(page, 1100, 300, "left")
  page.tab.press_in("Needle Hill", "enter")
  wait(500ms)
  expect page.sight() == (900.0, 300.0)

  page.tab.point_at(css("canvas"), 800, 350)
  expect page.sight() is none
}

// Between them, these move every sign, resize the hint, and open and close the card and the guide.
const stirring_keys = [
  "right", "left", "left", "right", "down", "up", "+", "-", "a", "c", "enter", "s", "?", "escape",
  "enter", "s",
]

test "wherever the mouse lies, nothing but the mouse takes the aim from the keys" {
  set_time_limit(16m)
  page = open_with("c")
  tab = page.tab
  tab.press_in("Needle Hill", "enter")
  for resting in [".mound-card", ".masthead", ".hint", ".tools", ".sign:first-child", "canvas"] {
    (x, y) = middle_of(tab.bounding_box(css(resting)))
    tab.point_at(css("body"), x, y)
    tab.press("shift+left")
    aimed = page.sight()
    expect aimed is not none
    for key in stirring_keys {
      tab.press(key)
      wait(20ms)
      expect page.sight() == aimed
    }
  }

  aimed = page.sight()
  page.drag(300, 600, -40, 0, true)
  expect page.sight() == aimed

  // A click is a use of the mouse too, and so is going to a button.
  tab.pointer_down()
  tab.pointer_up()
  expect page.sight() is none
  tab.press("shift+left")
  tab.hover("Clearing")
  expect page.sight() is none
}

test "the mouse keeps its own aim when a sign, a card or the guide has passed over it" {
  set_time_limit(16m)
  page = open_with("a")
  tab = page.tab
  tab.focus("Needle Hill")
  for (x, y, there, back) in [
    (530.0, 445.0, "right", "left"),
    (1100.0, 300.0, "enter", "enter"),
    (640.0, 300.0, "?", "escape"),
  ] {
    tab.point_at(css("canvas"), x, y)
    for key in [there, back, "u"] {
      tab.press(key)
      wait(100ms)
    }

    expect page.sight() == (x, y)
  }
}

test "Aphids and Plant say why they did nothing, for a moment" {
  set_time_limit(16m)
  page = open_with("a")
  tab = page.tab
  (no_tree, no_room) = ("Aphids need a standing tree.", "There's no room for a tree there.")
  page.click_at(545, 410)
  wait(50ms)
  expect tab.is_visible(no_tree)

  tab.press("t")
  page.click_at(766, 212)
  wait(50ms)
  expect not tab.is_visible(no_room)
  page.click_at(766, 212)
  wait(50ms)
  expect tab.is_visible(no_room)

  wait(4s)
  expect not tab.is_visible(no_tree) and not tab.is_visible(no_room)
}

test "the sight stays when the wheel is turned over the forest" {
  set_time_limit(16m)
  page = open_with("a")
  tab = page.tab
  tab.point_at(css("canvas"), 545, 410)
  tab.press("shift+left")
  sign = tab.bounding_box("Amber Row")
  tab.scroll_by(css("canvas"), 0, -100)
  wait(100ms)
  expect tab.bounding_box("Amber Row") != sign and page.sight() == (525.0, 410.0)
}

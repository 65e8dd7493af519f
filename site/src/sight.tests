// Aiming by the keys, and what takes the aim from them.
import shading { vec2 }
import test_tabs { css, wait }
import ./spotting
import ./viewing { Viewing, anywhere, middle_of }

// viewing.tests says why these tests set a time limit.
with test_tabs

test "a viewer with only a keyboard can fell a tree" {
  set_time_limit(16m)
  page = viewing.open()
  spruce = spotting.tree_in_view(page, :spruce)
  page.aim_by_keys(spruce.at - vec2(0, spruce.height() * 0.7))
  page.tab.press("f")
  page.tab.press("u")
  wait(50ms)
  expect not page.tab.is_visible("There's no tree there to fell.")

  page.tab.press("u")
  wait(50ms)
  expect page.tab.is_visible("There's no tree there to fell.")
}

test "the keys can aim anywhere in the window, and tap there with any tool" {
  set_time_limit(16m)
  page = viewing.open()
  tab = page.tab
  page.aim_by_keys(page.world.habitat.sites[1].at)
  for key in ["a", "f", "c", "t"] {
    tab.press(key)
    tab.press("u")
    wait(50ms)
    expect tab.texts(css(".mound-card h2")) == ["Bilberry End"]
    tab.press_in("Close", "enter")
  }

  // A smaller window takes fewer steps to cross, and the sight mustn't be left outside it.
  tab.resize(200, 100)
  for (key, x, y) in [("down", 200, 100), ("left", 0, 100), ("up", 0, 0), ("right", 200, 0)] {
    for _ in 0..11 { tab.press("shift+{key}") }
    expect page.sight() == (F64(x), F64(y))
  }
}

test "the keys aim from where the mouse is, even behind a panel, and use the tool there" {
  set_time_limit(16m)
  page = viewing.open()
  page.tab.click("Clearing")
  page.redraw()
  before = page.colors_where_rings_go(220, 110)
  page.tab.point_at(anywhere, 200, 110)
  page.tab.press("shift+right")
  expect page.sight() == (220.0, 110.0)
  page.redraw()
  expect page.colors_where_rings_go(220, 110) != before

  page.tab.press("u")
  page.tab.hover("Clearing")
  page.redraw()
  expect page.colors_where_rings_go(220, 110) != before
}

// Leaves the mouse at a pixel, and moves the sight 200 pixels away from it.
fn aim_away_from(page: Viewing, x: F64, y: F64, way: Str) {
  page.tab.point_at(anywhere, x, y)
  for _ in 0..10 { page.tab.press("shift+{way}") }
}

test "the sight stays when a sign slides under the mouse, and U opens a clearing there" {
  set_time_limit(16m)
  page = viewing.open_with("c")
  aim_away_from(page, 530, 445, "up")
  page.tab.press("right")
  wait(500ms)
  expect page.sight() == (530.0, 245.0)

  // That fells the pine above the sight, and not the birch near the middle of the window.
  for key in ["u", "s", "f"] { page.tab.press(key) }
  expect page.note_heading_at(547, 170) == ""
    and page.note_heading_at(739, 360).starts_with("Birch")
}

test "the sight stays while the camera drifts under the mouse" {
  set_time_limit(16m)
  page = viewing.open_with("c")
  aim_away_from(page, 560, 441, "up")
  page.tab.set_frame_rate(4)
  page.tab.press("p")
  wait(5s)
  expect page.sight() == (560.0, 241.0)
}

test "the sight stays when a card opens over the mouse, until the mouse moves over the forest" {
  set_time_limit(16m)
  page = viewing.open_with("c")
  aim_away_from(page, 1100, 300, "left")
  page.tab.press_in("Needle Hill", "enter")
  wait(500ms)
  expect page.sight() == (900.0, 300.0)

  page.tab.point_at(css("canvas"), 800, 350)
  expect page.sight() is none
}

test "the sight stays when the wheel is turned over the forest" {
  set_time_limit(16m)
  page = viewing.open_with("a")
  tab = page.tab
  tab.point_at(css("canvas"), 545, 410)
  tab.press("shift+left")
  sign = tab.bounding_box("Amber Row")
  tab.scroll_by(css("canvas"), 0, -100)
  wait(100ms)
  expect tab.bounding_box("Amber Row") != sign and page.sight() == (525.0, 410.0)
}

// Between them, these move every sign, resize the hint, and open and close the card and the guide.
const stirring_keys = [
  "right", "left", "left", "right", "down", "up", "+", "-", "a", "c", "enter", "s", "?", "escape",
  "enter", "s",
]

test "wherever the mouse lies, nothing but the mouse takes the aim from the keys" {
  set_time_limit(16m)
  page = viewing.open_with("c")
  tab = page.tab
  tab.press_in("Needle Hill", "enter")
  for resting in [".mound-card", ".masthead", ".hint", ".tools", ".sign:first-child", "canvas"] {
    (x, y) = middle_of(tab.bounding_box(css(resting)))
    tab.point_at(anywhere, x, y)
    tab.press("shift+left")
    aimed = page.sight()
    expect aimed is not none
    for key in stirring_keys {
      tab.press(key)
      wait(20ms)
      expect page.sight() == aimed
    }
  }

  aimed = page.sight()
  page.drag(300, 600, -40, 0, true)
  expect page.sight() == aimed

  // A click is a use of the mouse too, and so is going to a button.
  tab.pointer_down()
  tab.pointer_up()
  expect page.sight() is none
  tab.press("shift+left")
  tab.hover("Clearing")
  expect page.sight() is none
}

test "the mouse keeps its own aim when a sign, a card or the guide has passed over it" {
  set_time_limit(16m)
  page = viewing.open_with("a")
  tab = page.tab
  tab.focus("Needle Hill")
  for (x, y, there, back) in [
    (530.0, 445.0, "right", "left"),
    (1100.0, 300.0, "enter", "enter"),
    (640.0, 300.0, "?", "escape"),
  ] {
    tab.point_at(css("canvas"), x, y)
    for key in [there, back, "u"] {
      tab.press(key)
      wait(100ms)
    }

    expect page.sight() == (x, y)
  }
}

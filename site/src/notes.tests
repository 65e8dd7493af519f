// The note on a tree that a tool is aimed at, as the page shows it.
import shading { Vec2, vec2 }
import test_tabs { css, wait }
import ./life/land { distance }
import ./viewing { Viewing }

// viewing.tests says why these tests set a time limit.
with test_tabs

const birch_foot: Vec2 = vec2(815, 939)
const birch_middle: Vec2 = vec2(815, 870)

test "a tree's note lists whom it fed, and felling it changes no figure until the minute runs out" {
  set_time_limit(16m)
  var page = viewing.open(width: 1280, height: 800)
  tab = page.tab
  birch = page.world.habitat.forest.trees.find_where(tree => distance(tree.at, birch_foot) < 1)
    else panic("there's no such tree")
  lines = css(".line[data-tree='{birch}']")
  tab.press("s")
  tab.press("f")
  page.point_at(birch_middle)
  expect page.note()
    == ["Birch Resting", "Needle Hill 76", "Moss Heights 46", "Fern Rise 35", "Lichen Park 24"]
  arrows = page.arrows()
  expect tab.count(lines) == 4

  tab.pointer_down()
  tab.pointer_up()
  expect page.note().first() != "Birch Resting"
  expect tab.count(lines) == 4 and tab.count(css(".line")) == 41 and page.arrows() == arrows
  tab.click("Needle Hill")
  expect page.totals() == ["260", "309", "22"]

  tab.click("Close")
  page.play_until(349)
  expect tab.count(lines) == 0 and tab.count(css(".line")) > 0
}

test "the note shows only while the map is on, and Aphids or Fell is aimed at a tree" {
  set_time_limit(16m)
  page = viewing.open(width: 1280, height: 800)
  tab = page.tab
  if each(true, false) { page.point_at(birch_middle) } else { page.aim_by_keys(birch_middle) }
  expect page.note().is_empty()
  tab.press("s")
  for (key, is_shown) in [("c", false), ("f", true), ("t", false), ("a", true)] {
    tab.press(key)
    expect (page.note().size == 5) == is_shown
  }

  // Aphids wake the tree at once, though the forest is paused.
  tab.press("u")
  expect page.note()[..2] == ["Birch Sap 100%", "Needle Hill 76"]
  page.point_at(page.world.habitat.sites[0].at)
  expect page.note().is_empty()

  // There's a tree behind the title panel, which only the keys can aim at.
  tab.point_at(css("body"), 300, 100)
  expect page.note().is_empty()
  tab.press("shift+right")
  expect not page.note().is_empty()
}

test "the note follows the aim from tree to tree, stays in the window, and takes no tap" {
  set_time_limit(16m)
  page = viewing.open(width: 1280, height: 800)
  tab = page.tab
  tab.press("s")
  page.point_at(birch_middle)
  expect page.note().size == 5
  box = tab.bounding_box(css("#tree-note"))
  expect not tab.bounding_boxes(css(".sign")).any(sign => sign.overlaps(box))

  // This step would fail if the note, and not the canvas, were what a pointer found there.
  tab.point_at(css("canvas"), box.x + box.width / 2, box.y + box.height / 2)

  for (x, y) in [(1254.0, 540.0), (1170.0, 20.0)] {
    aimed = page.outcome_of(:aphids, page.camera.to_land(x, y)).tree()
    tree = page.world.habitat.forest.trees[aimed else panic("there's no tree there")]
    tab.point_at(css("canvas"), x, y)
    expect page.note() == ["{tree.species.label} Sap {(tree.sap * 100).to_fixed(0)}%"]
    expect tab.is_visible("Fed no mound in the last minute")
    shown = tab.bounding_box(css("#tree-note"))
    expect shown.x < x < shown.x + shown.width <= 1280
      and 0 <= shown.y
      and (shown.y - y).abs() < 100
  }
}

test "the note keeps off an open card, and still lists every mound" {
  set_time_limit(16m)
  page = viewing.open(width: 844, height: 390)
  tab = page.tab
  tab.press("s")
  tab.click("Needle Hill")
  page.point_at(birch_middle)
  expect page.note().size == 5
  expect not tab.bounding_box(css("#tree-note")).overlaps(tab.bounding_box(css(".mound-card")))
}

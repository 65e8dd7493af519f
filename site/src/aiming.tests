// What a tap on the forest acts on, as the page shows it.
import shading { vec2 }
import test_tabs { css, wait }
import ./life/land { distance }
import ./life/site
import ./life/tree { Tree }
import ./viewing { Viewing, brightness }

// viewing.tests says why these tests set a time limit.
with test_tabs

// Which of the pine west of Needle Hill, the spruce beside it and the birch below Resin Green
// stand.
fn standing(page: Viewing) -> List<Str> {
  page.tab.press("s")
  page.tab.press("f")
  [("Pine", 440.0, 335.0), ("Spruce", 405.0, 500.0), ("Birch", 470.0, 640.0)]
    .filter(((kind, x, y)) => page.note_heading_at(x, y).starts_with(kind))
    .map(((kind, _, _)) => kind)
}

test "Fell takes the tree whose trunk or crown was clicked, even with a mound behind it" {
  set_time_limit(16m)
  (x, y, left) = each(
    (447.0, 482.0, ["Spruce", "Birch"]),
    (410.0, 490.0, ["Pine", "Birch"]),
    (490.0, 600.0, ["Pine", "Spruce"]),
  )
  page = viewing.open_with("f")
  page.click_at(x, y)
  wait(50ms)
  expect page.card() is none and standing(page) == left
}

test "a bare dome opens its card, and so does a crown in front of one with Clearing in hand" {
  set_time_limit(16m)
  (key, x, y) = each(("f", 525.0, 555.0), ("c", 490.0, 600.0))
  page = viewing.open_with(key)
  page.click_at(x, y)
  wait(50ms)
  expect page.card() == "Resin Green" and standing(page) == ["Pine", "Spruce", "Birch"]
}

test "a tap on a mound's summit looks into it, and doesn't use the tool" {
  set_time_limit(16m)
  page = viewing.open()
  radius = site.radius_of(page.world.habitat.colony.mounds[0])
  page.use_tool("Clearing", page.world.habitat.sites[0].at - vec2(0, radius * 1.07))
  expect page.tab.texts(css(".mound-card h2")) == ["Needle Hill"]
}

fn tree_with_foot_near(page: Viewing, x: F64, y: F64) -> Tree {
  foot = page.camera.to_land(x, y)
  page.world.habitat.forest.trees.min_by(tree => distance(tree.at, foot)) else panic("no trees")
}

test "the ring and the note show the pine whose trunk is pointed at, and Aphids encourages it" {
  set_time_limit(16m)
  page = viewing.open_with("s")
  (pine, spruce) = (tree_with_foot_near(page, 446, 498), tree_with_foot_near(page, 410, 600))
  page.redraw()
  (by_pine, by_spruce) = (page.colors_around(pine.at, 30), page.colors_around(spruce.at, 30))
  spruce_note = page.note_heading_at(410, 490)
  expect page.note_heading_at(447, 482).starts_with("Pine")
    and page.note_heading_at(447, 482) != "Pine Sap 100%"
  page.redraw()

  // The spruce's crown and the pine's own trunk hide half of the ring.
  ringed = page.colors_around(pine.at, 30)
  expect List
      .filled_by(12, k => brightness(ringed[k]) - brightness(by_pine[k]))
      .count(gain => gain > 20)
    >= 5
  expect page.colors_around(spruce.at, 30) == by_spruce

  page.click_at(447, 482)
  expect page.note_heading_at(440, 335) == "Pine Sap 100%"
    and page.note_heading_at(410, 490) == spruce_note
}

test "Aphids and Plant say why they did nothing, for a moment" {
  set_time_limit(16m)
  page = viewing.open_with("a")
  tab = page.tab
  (no_tree, no_room) = ("Aphids need a standing tree.", "There's no room for a tree there.")
  page.click_at(545, 410)
  wait(50ms)
  expect tab.is_visible(no_tree)

  tab.press("t")
  page.click_at(766, 212)
  wait(50ms)
  expect not tab.is_visible(no_room)
  page.click_at(766, 212)
  wait(50ms)
  expect tab.is_visible(no_room)

  wait(4s)
  expect not tab.is_visible(no_tree) and not tab.is_visible(no_room)
}

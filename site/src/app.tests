import shading { Vec2, direction, vec2 }
import test_tabs { BoundingBox, BrowserTab, TestColor, css, open_tab, wait }
import ./life/forest
import ./life/land { distance }
import ./life/site
import ./life/tools { Tool }
import ./look/air
import ./look/ants { Figure }
import ./look/plants
import ./page/report { report_on }
import ./page/supplies
import ./page/tapping
import ./spotting
import ./viewing { Viewing, brightness }

with test_tabs

// Compiling the shaders is what takes the time, so one picture serves for all of these.
test "the opening picture shows each kind of thing where it is" {
  set_time_limit(16m)
  page = viewing.open()
  page.redraw()
  spotting.expect_pale_roads(page)
  spotting.expect_brown_mounds(page)
  spotting.expect_dark_and_amber_gasters(page)
  spotting.expect_settlers_with_needles(page)
  spotting.expect_three_kinds_of_tree(page)
  spotting.expect_red_toadstools(page)
  spotting.expect_ferns_bilberries_and_stones(page)
  spotting.expect_ants_up_the_trunks(page)
  spotting.expect_shadows(page)
}

test "a few minutes on, the first mound is a mossy ruin among faint old roads" {
  set_time_limit(16m)
  var page = viewing.open()
  page.hold_still()
  page.watch_for(10s, speed: "Fastest")
  page.world.run_for(120)
  page.redraw()
  expect not page.tab.texts(css(".sign")).has("Needle Hill")
  expect page.tally()[3] != "0"

  // The ruin is greener than thatch, and its shadow darkens the bare earth around it.
  ruin = page.world.habitat.sites[0].at
  radius = site.radius_of(page.world.habitat.colony.mounds[0])
  expect page.colors_around(ruin, radius * 0.4, steps: 8).count(color => color.g > color.r) >= 4
  expect brightness(page.color_at(ruin + vec2(0, radius * 0.72)))
    < brightness(page.color_at(ruin + vec2(0, radius * 1.5))) - 10

  roads = page.world.habitat.roads
  ground = page.open_ground()
  busy = page.average_brightness(ground.filter(at => roads.patch_at(at).traffic > 1.5))
  faint = page.average_brightness(
    ground.filter(at => roads.patch_at(at).traffic < 0.02 and roads.patch_at(at).wear > 0.6)
  )
  untrodden = page.average_brightness(ground.filter(at => roads.patch_at(at).wear == 0))
  expect untrodden + 10 < faint < busy - 10

  // Old roads tend to be in sunny places, so they're also compared with the ground right beside
  // them.
  aside = vec2(14, 0)
  verged = ground.filter(at => {
    (road, verge) = (roads.patch_at(at), roads.patch_at(at + aside))
    road.traffic < 0.02 and road.wear > 0.6 and verge.wear < 0.1
  })

  expect page.average_brightness(verged)
    > page.average_brightness(verged.map(at => at + aside)) + 25
}

test "a seedling appears where it's planted" {
  set_time_limit(16m)
  page = viewing.open()
  at = page.open_ground().last_where(
    at => page.outcome_of(:seedling, at) is :use_tool(_)
      and page.is_in_window(at + vec2(0, 150))
      and page.is_in_plain_view(at - vec2(0, 45))
  ) else panic("there's no room")
  page.redraw()
  before = page.colors_around(at - vec2(0, 45), 4, steps: 8)
  page.use_tool("Plant", at)
  page.redraw()
  after = page.colors_around(at - vec2(0, 45), 4, steps: 8)
  expect List
      .filled_by(8, k => (after[k].r - before[k].r).abs() + (after[k].g - before[k].g).abs())
      .count(change => change > 10)
    >= 6
}

test "a felled tree's crown is gone, and an encouraged one glitters" {
  set_time_limit(16m)
  page = viewing.open()
  page.hold_still()
  spruce = spotting.tree_in_view(page, :spruce)
  crown = spruce.at - vec2(0, spruce.height() * 0.6)
  page.redraw()
  expect beads_on(page, crown) == 0

  page.use_tool("Aphids", crown)
  page.redraw()
  expect beads_on(page, crown) > 0

  page.use_tool("Fell", crown)
  page.watch_for(1250ms, speed: "Fastest")
  page.redraw()
  expect spotting.crown_colors(page, spruce).count(spotting.is_spruce_green) <= 1

  page.use_tool("Fell", spruce.at)
  expect page.tab.is_visible("There's no tree there to fell.")
}

fn beads_on(page: Viewing, crown: Vec2) -> Int {
  List
    .filled_by(100, k => page.color_at(crown + vec2(F32(k % 10) - 5, F32(k / 10) - 5) * 2))
    .count(color => color.r > 160)
}

test "a clearing is outlined under the pointer, and then lights up the ground" {
  set_time_limit(16m)
  page = viewing.open()
  page.hold_still()
  center = page.camera.to_land(830, 420)
  inside = page.open_ground().filter(at => distance(at, center) < 110)
  rim = List
    .filled_by(24, k => center + direction(F32(k) * 0.26) * forest.clearing_radius)
    .filter(at => page.is_in_plain_view(at))
  page.tab.click("Clearing")
  page.point_at(center)
  page.redraw()
  (shaded, haze) = (page.average_brightness(inside), spotting.haze_beyond(page, center, 12))
  expect rim.size >= 4 and rim.all(at => brightness(page.color_at(at)) > 150)

  page.use_tool("Clearing", center)
  page.watch_for(12s)
  page.redraw()
  expect page.average_brightness(inside) > shaded + 30
  expect spotting.haze_beyond(page, center, 12) > haze + 8
  spotting.expect_logs(page, center, 12)
  spotting.expect_grass(page, center)

  flowers = plants.sow().filter(plant => plant.kind == :flower and distance(plant.at, center) < 100)
  expect flowers.count(plant => page.color_at(plant.at + vec2(0.2, -0.4) * plant.radius).b > 170)
    >= 8

  butterflies =
    air.fliers().filter(flier => flier.seed < 0.5 and distance(flier.haunt, center) < 120)
  expect butterflies.any(flier => is_orange_near(page, flier.place(12)))
}

fn is_orange_near(page: Viewing, at: Vec2) -> Bool {
  List
    .filled_by(25, k => page.color_at(at + vec2(F32(k % 5) - 2, F32(k / 5) - 2) * 2.5))
    .any(color => color.r > color.g + 30)
}

test "night falls, and fireflies come out" {
  set_time_limit(16m)
  page = viewing.open()
  page.hold_still()
  page.redraw()
  by_day = page.average_brightness(page.open_ground())
  page.watch_for(170s)
  page.redraw()
  expect page.average_brightness(page.open_ground()) < by_day * 2 / 3

  // They blink, so only some are lit.
  places = air.fliers().map(flier => flier.place(85)).filter(at => page.is_in_window(at))
  expect places.count(at => page.color_at(at).g > 150) >= 5
}

test "the page counts the colony, and puts a sign under each mound" {
  set_time_limit(16m)
  page = viewing.open()
  habitat = page.world.habitat
  mound_count = habitat.colony.mounds.count(mound => mound.residents > 0)
  page.expect_true_tally()
  expect habitat.latest_events.last() is some(:founded(name, parent))
    and page.tab.texts(css(".news li"))[0] == "{parent} has founded {name}."

  expect page.tab.count(css(".sign")) == mound_count
  sign = page.tab.bounding_box("Needle Hill")
  (x, y) = page.camera.to_window(habitat.sites[0].at)
  expect (sign.x + sign.width / 2).is_near(x, 1) and y + 10 < sign.y < y + 50
}

test "tapping a mound shows its figures, and marks just its own ants" {
  set_time_limit(16m)
  page = viewing.open()
  mound = page.world.habitat.colony.mounds[1]
  page.use_tool("Fell", page.world.habitat.sites[1].at)
  expect page.tab.texts(css(".mound-card h2")) == ["Bilberry End"]
  figures = page.tab.texts(css(".mound-card dd"))
  expect figures[0] == "{mound.residents}" and figures[5] == mound.needles.with_commas()
  expect figures[4] == (F64(mound.food) / F64(mound.residents)).to_fixed(2)

  page.redraw()
  ants_in_view = spotting.uncovered_ants(page, chosen: 1).filter(ant => not ant.is_settler)
  own = ants_in_view.filter(ant => ant.is_marked)
  others = ants_in_view.filter(ant => own.all(marked => distance(marked.at, ant.at) > 20))
  expect own.size >= 3 and own[..3].all(ant => has_blue_halo(page, ant))
  expect not others[..8].any(ant => has_blue_halo(page, ant))

  page.tab.click("Close")
  expect page.tab.count(css(".mound-card")) == 0
}

test "a tap on a mound's summit looks into it, and doesn't use the tool" {
  set_time_limit(16m)
  page = viewing.open()
  radius = site.radius_of(page.world.habitat.colony.mounds[0])
  page.use_tool("Clearing", page.world.habitat.sites[0].at - vec2(0, radius * 1.07))
  expect page.tab.texts(css(".mound-card h2")) == ["Needle Hill"]
}

fn has_blue_halo(page: Viewing, ant: Figure) -> Bool {
  color = page.color_at(ant.at + ant.heading.perpendicular() * (2.4 * ant.size))
  color.b > color.r + 20
}

test "dragging moves the picture, and stops the camera from following the colony" {
  set_time_limit(16m)
  page = viewing.open()
  tab = page.tab
  page.redraw()
  before = List.filled_by(5, k => tab.color_at(css("canvas"), 400 + F64(k) * 40, 300))
  expect tab.attribute("Follow the colony", "aria-pressed") == "true"

  tab.point_at(css("canvas"), 500, 320)
  tab.pointer_down()
  tab.point_at(css("canvas"), 460, 320)
  tab.pointer_up()
  page.redraw()
  expect tab.attribute("Follow the colony", "aria-pressed") == "false"

  // The vignette doesn't move, so the colors change a little.
  for k, color in before {
    moved = tab.color_at(css("canvas"), 360 + F64(k) * 40, 300)
    expect (brightness(moved) - brightness(color)).abs() <= 3
  }
}

test "the keys pick up tools, set the pace and move the camera" {
  set_time_limit(16m)
  tab = viewing.open().tab
  tab.press("f")
  expect tab.attribute("Fell", "aria-pressed") == "true"
    and tab.has_text(css(".hint"), "to fell it")
  tab.press("2")
  expect tab.attribute("Fast", "aria-pressed") == "true"
  tab.press("p")
  expect tab.is_visible("Play")

  before = tab.bounding_box("Needle Hill").x
  tab.press("right")
  expect tab.bounding_box("Needle Hill").x.is_near(before - 96, 1)
}

test "the arrow keys still look around after a tool has been picked up" {
  set_time_limit(16m)
  tab = viewing.open().tab
  tab.click("Fell")
  before = tab.bounding_box("Needle Hill").x
  tab.press("right")
  expect tab.bounding_box("Needle Hill").x.is_near(before - 96, 1)
}

test "the wheel zooms while the pointer is over a mound's sign" {
  set_time_limit(16m)
  tab = viewing.open().tab
  before = tab.bounding_box("Amber Row").x
  tab.scroll_by("Needle Hill", 0, -100)
  expect tab.bounding_box("Amber Row").x < before - 50
}

test "the keys pan and zoom whichever control has the focus, and the wheel zooms over every sign" {
  set_time_limit(16m)
  page = viewing.open()
  tab = page.tab
  tab.click("Needle Hill")
  tab.focus("Needle Hill")
  for _ in 0..tab.count(css("button")) {
    for (there, back) in [("right", "left"), ("+", "-")] {
      before = tab.bounding_box("Amber Row").x
      tab.press(there)
      expect tab.bounding_box("Amber Row").x < before - 20
      tab.press(back)
    }

    tab.press("tab")
  }

  for name in tab.texts(css(".sign")) {
    // The toolbar is in front of that one.
    if name == "Fern Rise" { continue }
    before = page.closeness()
    tab.scroll_by(name, 0, -100)
    expect page.closeness() > before + 20
    tab.scroll_by(name, 0, 100)
  }
}

test "a viewer with only a keyboard can fell a tree" {
  set_time_limit(16m)
  page = viewing.open()
  spruce = spotting.tree_in_view(page, :spruce)
  page.aim_by_keys(spruce.at - vec2(0, spruce.height() * 0.7))
  page.tab.press("f")
  page.tab.press("u")
  wait(50ms)
  expect not page.tab.is_visible("There's no tree there to fell.")

  page.tab.press("u")
  wait(50ms)
  expect page.tab.is_visible("There's no tree there to fell.")
}

test "the keys can aim anywhere in the window, and tap there with any tool" {
  set_time_limit(16m)
  page = viewing.open()
  tab = page.tab
  page.aim_by_keys(page.world.habitat.sites[1].at)
  for key in ["a", "f", "c", "t"] {
    tab.press(key)
    tab.press("u")
    wait(50ms)
    expect tab.texts(css(".mound-card h2")) == ["Bilberry End"]
    tab.press_in("Close", "enter")
  }

  // A smaller window takes fewer steps to cross, and the sight mustn't be left outside it.
  tab.resize(200, 100)
  for (key, x, y) in [("down", 200, 100), ("left", 0, 100), ("up", 0, 0), ("right", 200, 0)] {
    for _ in 0..11 { tab.press("shift+{key}") }
    expect page.sight() == (F64(x), F64(y))
  }
}

// The picture's colors wherever any tool's ring would be if it were held at a pixel. A tool that
// has been used leaves a ripple there.
fn where_rings_go(page: Viewing, x: F64, y: F64) -> List<TestColor> {
  Tool.all
    .filter_map(tool => page.outcome_of(tool, page.camera.to_land(x, y)).job())
    .map(job => tapping.ring_around(job, page.world.habitat.forest))
    .flat_map(ring => page.colors_around(ring.at, ring.radius))
}

test "a tap on the title panel or the hint uses no tool, but one just beside them does" {
  set_time_limit(16m)
  page = viewing.open(width: each(1280, 390), height: 800)
  title = if page.width == 1280 { (200.0, 110.0) } else { page.middles(".masthead")[0] }
  page.redraw()
  for panel in [".masthead", ".hint"] {
    (x, y) = if panel == ".hint" { page.middles(panel)[0] } else { title }
    before = where_rings_go(page, x, y)
    for tool in ["Clearing", "Fell", "Plant", "Aphids"] {
      page.tab.click(tool)
      page.click_at(x, y)
    }

    page.redraw()
    expect where_rings_go(page, x, y) == before and page.refused_tools().is_empty()
  }

  page.tab.click("Clearing")
  for panel in [".masthead", ".hint"] {
    box = page.tab.bounding_box(css(panel))
    (x, y) = (box.x + 40, box.y - 3)
    before = where_rings_go(page, x, y)
    page.click_at(x, y)
    page.tab.hover("Clearing")
    page.redraw()
    expect where_rings_go(page, x, y) != before
  }
}

// The middle of each side of each panel, just inside it, where there's no button.
fn edges_of(tab: BrowserTab, panels: Str) -> List<(F64, F64)> {
  tab.bounding_boxes(css(panels)).flat_map(box => [
    (box.x + 2, box.y + box.height / 2),
    (box.x + box.width - 2, box.y + box.height / 2),
    (box.x + box.width / 2, box.y + 2),
    (box.x + box.width / 2, box.y + box.height - 2),
  ])
}

test "no panel lets a mouse or a finger through to the forest, or shows the tool's ring" {
  set_time_limit(16m)
  page = viewing.open()
  tab = page.tab
  tab.click("Needle Hill")
  tab.click("Clearing")
  page.redraw()
  edges = edges_of(tab, ".glass")
  before = edges.map(((x, y)) => where_rings_go(page, x, y))
  expect edges.size >= 6 * 4
  for (x, y) in edges { page.click_at(x, y) }

  // The browser would take a finger that's so near to a button to be on it.
  for (x, y) in edges_of(tab, ".glass:not(:has(button))") {
    tab.finger_down(css("body"), x, y)
    tab.finger_up()
  }

  // Nor does a tap reach the sign that's partly behind the hint.
  (sign, hint) = (tab.bounding_box("Fern Rise"), tab.bounding_box(css(".hint")))
  expect sign.overlaps(hint)
  page.click_at(sign.x + sign.width / 2, sign.y + 1)
  expect tab.texts(css(".mound-card h2")) == ["Needle Hill"]

  for k, (x, y) in edges {
    if k % 4 == 0 {
      tab.point_at(css("body"), x, y)
      page.redraw()
    }

    expect where_rings_go(page, x, y) == before[k]
  }
}

test "a press that slips onto a panel, or off one, uses no tool and shows no ring there" {
  set_time_limit(16m)
  page = viewing.open()
  tab = page.tab
  tab.click("Clearing")
  page.redraw()
  top = tab.bounding_box(css(".masthead")).y
  (on, off) = (top + 1, top - 1)
  before = where_rings_go(page, 100, on)
  for (from, to) in [(on, off), (off, on)] {
    tab.point_at(css("body"), 100, from)
    tab.pointer_down()
    tab.point_at(css("body"), 100, to)
    if to == on {
      page.redraw()
      expect where_rings_go(page, 100, on) == before
    }

    tab.pointer_up()
  }

  page.redraw()
  expect where_rings_go(page, 100, on) == before
}

test "the title panel and the hint can be dragged and pinched, as the forest can" {
  set_time_limit(16m)
  page = viewing.open()
  tab = page.tab
  (x, y) = page.middles(each(".masthead", ".hint"))[0]
  sign = tab.bounding_box("Needle Hill")
  tab.point_at(css("body"), x, y)
  tab.pointer_down()
  tab.point_at(css("body"), x - 30, y - 20)
  tab.point_at(css("body"), x - 120, y - 40)
  tab.pointer_up()
  expect tab.bounding_box("Needle Hill").x.is_near(sign.x - 120, 1)
  expect tab.bounding_box("Needle Hill").y.is_near(sign.y - 40, 1)

  // One finger is on the panel, and the other on the ground.
  gap = page.closeness()
  tab.finger_down(css("body"), x, y)
  tab.finger_down(css("body"), x + 300, y, finger: 2)
  tab.finger_move(css("body"), x - 100, y)
  tab.finger_up()
  tab.finger_up(finger: 2)
  expect (page.closeness() / gap).is_near(4.0 / 3, 0.02)
}

test "the wheel zooms about the pointer while that's over the title panel or the hint" {
  set_time_limit(16m)
  page = viewing.open()
  panel = each(".masthead", ".hint")
  (sign, gap) = (page.tab.bounding_box("Amber Row"), page.closeness())
  (x, _) = page.middles(panel)[0]
  page.tab.scroll_by(css(panel), 0, -100)
  growth = page.closeness() / gap
  expect growth > 1.1
  expect (page.tab.bounding_box("Amber Row").x + sign.width / 2 - x).is_near(
    (sign.x + sign.width / 2 - x) * growth,
    3,
  )
}

test "the keys aim from where the mouse is, even behind a panel, and use the tool there" {
  set_time_limit(16m)
  page = viewing.open()
  page.tab.click("Clearing")
  page.redraw()
  before = where_rings_go(page, 220, 110)
  page.tab.point_at(css("body"), 200, 110)
  page.tab.press("shift+right")
  expect page.sight() == (220.0, 110.0)
  page.redraw()
  expect where_rings_go(page, 220, 110) != before

  page.tab.press("u")
  page.tab.hover("Clearing")
  page.redraw()
  expect where_rings_go(page, 220, 110) != before
}

fn signs_in_view(page: Viewing) -> Int {
  window = BoundingBox { x: 0, y: 0, width: F64(page.width), height: F64(page.height) }
  page.tab.bounding_boxes(css(".sign")).count(sign => sign.overlaps(window))
}

test "following the colony shows it while the world is paused" {
  set_time_limit(16m)
  page = viewing.open()
  tab = page.tab
  tab.set_frame_rate(4)
  (signs, figures) = (tab.bounding_boxes(css(".sign")), page.tally())
  wait(5s)
  expect tab.bounding_boxes(css(".sign")) == signs

  for _ in 0..12 { tab.press("right") }
  expect signs_in_view(page) == 0
  if each(true, false) { tab.click("Follow the colony") } else { tab.press("h") }
  wait(2s)
  expect signs_in_view(page) == signs.size
  expect tab.is_visible("Play") and page.tally() == figures
}

test "a paused camera moves only when it's asked to, and finds the colony from anywhere" {
  set_time_limit(16m)
  (width, height) = each((390, 800), (844, 390), (1920, 1080))
  page = viewing.open(width: width, height: height)
  tab = page.tab
  tab.set_frame_rate(4)
  for (across, down, zoom) in [("right", "up", 0), ("right", "down", 6), ("left", "up", 6)] {
    for _ in 0..zoom { tab.press("+") }
    for _ in 0..25 {
      tab.press(across)
      tab.press(down)
    }

    expect_at_rest(tab)
    tab.press("h")
    wait(2s)
    expect signs_in_view(page) >= 4 and tab.is_visible("Play")

    // It's still following, and has more of the settlement's growth to catch up with.
    page.watch_for(1s, speed: "Fastest")
    tab.set_frame_rate(4)
    expect tab.attribute("Follow the colony", "aria-pressed") == "true"
    expect_at_rest(tab)
  }

  // Pausing stops it even when it has only just set off.
  for _ in 0..12 { tab.press("right") }
  signs = tab.bounding_boxes(css(".sign"))
  for key in ["p", "h", "p"] { tab.press(key) }
  wait(2s)
  expect tab.bounding_boxes(css(".sign")) == signs
}

fn expect_at_rest(tab: BrowserTab) {
  signs = tab.bounding_boxes(css(".sign"))
  wait(2s)
  expect tab.bounding_boxes(css(".sign")) == signs
}

test "the field guide can start a new forest, but only once the viewer has agreed" {
  set_time_limit(16m)
  page = viewing.open()
  tab = page.tab
  (signs, figures) = (tab.bounding_boxes(css(".sign")), page.tally())
  tab.click("Field guide")
  expect tab.has_text(css("dialog"), "Amber ants")
  for key in ["enter", "escape"] {
    tab.click("Start a new forest")
    wait(50ms)
    expect tab.is_visible("This forest will be lost, and can’t be got back.")
    expect tab.is_focused("Keep this forest")
    expect tab.bounding_boxes(css(".sign")) == signs and page.tally() == figures

    tab.press(key)
    wait(50ms)
    expect tab.count(css("dialog")) == 1 and tab.is_focused("Start a new forest")
    expect tab.bounding_boxes(css(".sign")) == signs and page.tally() == figures
  }

  tab.click("Start a new forest")
  tab.click("Start again")
  wait(50ms)
  expect tab.count(css("dialog")) == 0 and page.tally() != figures
}

test "the controls fit on a phone, without overlapping" {
  set_time_limit(16m)
  tab = viewing.open().tab
  tab.resize(360, 740)
  boxes = tab.bounding_boxes(css(".glass"))
  expect boxes.size == 6
  for k, box in boxes {
    expect box.x >= 0 and box.x + box.width <= 360
    expect not boxes[..k].any(other => other.overlaps(box))
  }
}

test "the same world is drawn again after the GPU has been lost" {
  set_time_limit(16m)
  page = viewing.open()
  page.tab.lose_gpu(missing_for: 3s)
  page.tab.set_frame_rate(4)
  wait(10s)
  page.tab.set_frame_rate(60)
  wait(300ms)
  page.redraw()
  spotting.expect_pale_roads(page)
  spotting.expect_dark_and_amber_gasters(page)
}

test "the same world is drawn again if the GPU was lost and found while the tab was hidden" {
  set_time_limit(16m)
  page = viewing.open()
  page.tab.hide()
  page.tab.lose_gpu(missing_for: 3s)
  wait(10s)
  page.tab.show()
  wait(300ms)
  page.redraw()
  spotting.expect_pale_roads(page)
}

test "the ants carry on after a lost GPU, however much of that the tab was there to see" {
  set_time_limit(16m)
  page = viewing.open()
  tab = page.tab

  // The loss, the time without a GPU and its return are each either seen or missed.
  for hidden_stages in 0..8 {
    tab.set_frame_rate(4)
    for stage in 0..3 {
      if (hidden_stages >> stage) & 1 == 1 { tab.hide() } else { tab.show() }
      if stage == 0 { tab.lose_gpu(missing_for: 5s) }
      wait(if stage == 2 { 4s } else { 2s })
    }

    tab.show()
    before = tab.bounding_boxes(css(".gauge")).map(gauge => gauge.width)
    page.watch_for(1s, speed: "Fast")
    expect tab.bounding_boxes(css(".gauge")).map(gauge => gauge.width) != before
  }
}

test "a browser with no GPU is told so" {
  tab = open_tab("/")
  expect tab.is_visible("This page needs WebGPU.")
}

test "a lost GPU loses nothing of the forest, the view, the card or a press" {
  set_time_limit(16m)
  var page = viewing.open(width: 1280, height: 800)
  tab = page.tab
  page.hold_still()
  tab.press("f")
  page.click_at(447, 482)
  page.play_until(259)
  expect page.tally() == ["1,343", "10", "10", "1"]

  tab.press("s")
  tab.press_in("Bilberry End", "enter")
  tab.click("Send for food")
  wait(300ms)
  (signs, figures, arrows) =
    (tab.bounding_boxes(css(".sign")), tab.texts(css(".mound-card dd")), page.arrows())
  if each(true, false) {
    tab.lose_gpu(missing_for: 5s)
    wait(4s)
    expect tab.is_visible("This page needs WebGPU.")
    wait(4s)
  }

  expect page.tally() == ["1,343", "10", "10", "1"] and tab.bounding_boxes(css(".sign")) == signs
  expect page.card() == "Bilberry End" and tab.texts(css(".mound-card dd")) == figures
  expect not arrows.is_empty() and page.arrows() == arrows
  expect tab.texts(css(".send")) == ["Fetching from Moss Heights: 20 to go"]

  tab.focus("Play")
  page.play_until(289)
  expect page.tally() == ["1,450", "11", "11", "1"]
}

test "unless less motion is asked for, the page opens playing, following, and with Aphids in hand" {
  set_time_limit(16m)
  page = viewing.open(width: 1280, height: 800, reduces_motion: false)
  tab = page.tab
  for button in ["Normal speed", "Aphids", "Follow the colony"] {
    expect tab.attribute(button, "aria-pressed") == "true"
  }

  expect tab.attribute("Supplies", "aria-pressed") == "false" and tab.count(css(".supply-map")) == 0
  expect tab.is_visible("Pause") and page.tally() == ["1,311", "8", "7", "0"]

  // That's half way through second 239.
  wait(10500ms)
  expect page.tally() == ["1,313", "10", "9", "0"]
}

test "the forest doesn't catch up on the time that its tab was hidden" {
  set_time_limit(16m)
  var page = viewing.open(width: 1280, height: 800)
  tab = page.tab
  tab.click("Needle Hill")
  tab.press("p")
  wait(500ms)
  tab.hide()
  wait(2m)
  tab.show()

  // It's the first frame back that would catch up.
  wait(20ms)
  tab.press("p")
  wait(50ms)

  // The card's totals tell one second from another.
  var matching_seconds = List<Int>()
  while page.world.age() < 240 {
    card = supplies.supplies_of(report_on(page.world), page.world.habitat.sites[0].serial)
    totals = [card.from_trees, card.from_neighbors, card.to_neighbors].map(drops => "{drops}")
    if page.totals() == totals { matching_seconds.push(page.world.age()) }
    page.world.run_for(1)
  }

  expect matching_seconds is [229] | [230]
}

test "the zoom buttons go in steps of 1.5, from half as close as the opening view to 4.5 times" {
  set_time_limit(16m)
  page = viewing.open(width: 1280, height: 800)
  tab = page.tab
  opening = page.closeness()
  tab.click("Zoom in")
  expect (page.closeness() / opening).is_near(1.5, 0.01)
  expect tab.attribute("Follow the colony", "aria-pressed") == "false"
  tab.click("Zoom out")
  expect page.closeness().is_near(opening, 1)

  for _ in 0..8 { tab.click("Zoom in") }
  expect (page.closeness() / opening).is_near(4.5, 0.01)
  for _ in 0..12 { tab.click("Zoom out") }
  expect (page.closeness() / opening).is_near(0.5, 0.01)
}

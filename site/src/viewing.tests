// Helpers for the tests that open the page.
//
// Each of those begins with `set_time_limit(16m)`. A test otherwise gets 30 seconds, and `open` can
// use up half of that, as the page and the test each grow a forest. The slowest take minutes on the
// software GPU, so the limit leaves room for a busy machine, and only stops a test that's stuck.
// Stet wants it written as a literal in the test itself, so it can't go in a helper or a const.
import math { tau }
import shading { Vec2, direction }
import test_tabs { BoundingBox, BrowserTab, TestColor, css, open_blank_tab, wait }
import ./life/props { Census }
import ./life/tools { Tool }
import ./life/world { World }
import ./page/camera { Camera }
import ./page/manual { manual_for }
import ./page/tapping { Outcome }

// The target for a step at a pixel of the window, whatever is there.
pub const anywhere = css("body")

// An open page, beside a world and a camera that are the same as the ones it began with.
pub data Viewing { tab: BrowserTab, world: World, camera: Camera, width: Int, height: Int }

// With reduced motion the page opens paused, so it shows just what `World.established(1)` holds.
pub fn open(
  width: Int = 960,
  height: Int = 600,
  is_touch: Bool = false,
  reduces_motion: Bool = true,
) -> Viewing {
  tab = open_blank_tab()
  tab.add_gpu()
  if is_touch { tab.add_touch_screen() }
  tab.set_reduced_motion(reduces_motion)
  tab.resize(width, height)
  tab.set_gpu_drawing(false)
  tab.visit("/")
  wait(50ms)
  world = World.established(1)
  Viewing { tab, camera: Camera.new(world.center(), width, height), world, width, height }
}

// Opens the page at 1280 by 800, and presses a key.
pub fn open_with(key: Str) -> Viewing {
  page = open(width: 1280, height: 800)
  page.tab.press(key)
  page
}

// A test's GPU is slow, so it only draws when there's something to look at.
pub fn Viewing.redraw(self) {
  @tab.set_gpu_drawing(true)
  wait(35ms)
  @tab.set_gpu_drawing(false)
}

// Lets the world run for a while, and pauses it again.
pub fn Viewing.watch_for(self, time: Duration, speed: Str = "Normal speed") {
  @tab.set_frame_rate(4)
  @tab.click(speed)
  wait(time)
  @tab.click("Pause")
  @tab.set_frame_rate(60)
  wait(300ms)
}

// Plays until the forest is half way through this second, and pauses. Each frame takes a quarter of
// a second, so that the page keeps step with the test's world.
pub fn Viewing.play_until(edit self, second: Int) {
  @tab.set_frame_rate(4)
  wait(500ms)
  for (key, half_seconds) in [("3", 12), ("1", 1)] {
    rounds = (second * 2 + 1 - @world.steps / 5) / half_seconds
    @tab.press(key)
    wait(500ms * rounds)
    @tab.press("p")
    for _ in 0..rounds * half_seconds * 5 { @world.step() }
  }
}

// Stops the camera from drifting away from the test's copy of it.
pub fn Viewing.hold_still(self) { @tab.click("Follow the colony") }

pub fn Viewing.point_at(self, at: Vec2) {
  (x, y) = @camera.to_window(at)
  @tab.point_at(css("canvas"), x, y)
}

// Moves the sight from the middle of the window, in its steps of 20 pixels.
pub fn Viewing.aim_by_keys(self, at: Vec2) {
  (x, y) = @camera.to_window(at)
  across = ((x - F64(@width) / 2) / 20).round().to_int_clamped()
  down = ((y - F64(@height) / 2) / 20).round().to_int_clamped()
  for _ in 0..across.abs() {
    @tab.press(if across < 0 { "shift+left" } else { "shift+right" })
  }

  for _ in 0..down.abs() {
    @tab.press(if down < 0 { "shift+up" } else { "shift+down" })
  }
}

// What a tap would do, until the forest has been played or changed.
pub fn Viewing.outcome_of(self, tool: Tool, at: Vec2) -> Outcome {
  tapping.outcome_of(@world.habitat, 0, tool, at)
}

pub fn Viewing.use_tool(self, label: Str, at: Vec2) {
  @tab.click(label)
  @point_at(at)
  @tab.pointer_down()
  @tab.pointer_up()
  wait(50ms)
}

// Clicks a pixel of the window, whatever is there.
pub fn Viewing.click_at(self, x: F64, y: F64) {
  @tab.point_at(anywhere, x, y)
  @tab.pointer_down()
  @tab.pointer_up()
}

// Drags from a pixel of the window, by a finger or by the mouse.
pub fn Viewing.drag(self, x: F64, y: F64, dx: F64, dy: F64, is_touch: Bool) {
  if is_touch {
    @tab.finger_down(anywhere, x, y)
    @tab.finger_move(anywhere, x + dx, y + dy)
    @tab.finger_up()
  } else {
    @tab.point_at(anywhere, x, y)
    @tab.pointer_down()
    @tab.point_at(anywhere, x + dx, y + dy)
    @tab.pointer_up()
  }

  wait(50ms)
}

// Plays on for half a minute, by when a clearing would have changed the colony's fortunes.
pub fn Viewing.expect_untouched(edit self) {
  @play_until(@world.age() + 30)
  @expect_true_tally()
}

pub fn Viewing.expect_true_tally(self) {
  habitat = @world.habitat
  expect @tally() == [
    habitat.colony.ants.size.with_commas(),
    "{habitat.colony.mounds.count(mound => mound.residents > 0)}",
    "{habitat.founded}",
    "{habitat.abandoned}",
  ]
}

pub fn Viewing.expect_opening_forest_at_1200(self) {
  Census { ants, founded, abandoned } = props.opening_forest_at_1200
  shown = @tally()
  expect (shown[0], shown[2], shown[3]) == (ants.with_commas(), "{founded}", "{abandoned}")
}

pub fn Viewing.color_at(self, at: Vec2) -> TestColor {
  (x, y) = @camera.to_window(at)
  @tab.color_at(css("canvas"), x, y)
}

// The picture's colors at even steps around a circle, as far as that's in the window.
pub fn Viewing.colors_around(self, center: Vec2, radius: F32, steps: Int = 12) -> List<TestColor> {
  List
    .filled_by(steps, k => center + direction(F32(k) / F32(steps) * tau) * radius)
    .filter(at => @is_in_window(at))
    .map(at => @color_at(at))
}

// The picture's colors wherever any tool's ring would be if it were held at a pixel. A tool that
// has been used leaves a ripple there.
pub fn Viewing.colors_where_rings_go(self, x: F64, y: F64) -> List<TestColor> {
  Tool.all
    .filter_map(tool => @outcome_of(tool, @camera.to_land(x, y)).job())
    .map(job => tapping.ring_around(job, @world.habitat.forest))
    .flat_map(ring => @colors_around(ring.at, ring.radius))
}

pub fn middle_of(box: BoundingBox) -> (F64, F64) { (box.x + box.width / 2, box.y + box.height / 2) }

// The middle of each match that's in the window.
pub fn Viewing.middles(self, selector: Str) -> List<(F64, F64)> {
  @tab.bounding_boxes(css(selector))
    .map(middle_of)
    .filter(((x, y)) => 0 < x < F64(@width) and 0 < y < F64(@height))
}

// How far apart two signs are, which grows as the view gets closer.
pub fn Viewing.closeness(self) -> F64 {
  middle_of(@tab.bounding_box("Lichen Park")).0 - middle_of(@tab.bounding_box("Amber Row")).0
}

// Where the keys' sight is, if it's shown.
pub fn Viewing.sight(self) -> (F64, F64)? {
  if @tab.count(css(".sight")) == 0 { return none }
  middle_of(@tab.bounding_box(css(".sight")))
}

// The tools that the page says did nothing, once it has had a frame to hear of a tap.
pub fn Viewing.refused_tools(self) -> List<Tool> {
  wait(50ms)
  Tool.all.filter(tool => tool != :clearing and @tab.is_visible(manual_for(tool).refusal))
}

// The heading and the rows of the note on the tree that's aimed at, once there has been a frame.
pub fn Viewing.note(self) -> List<Text> {
  wait(50ms)
  @tab.texts(css("#tree-note :is(header, li)"))
}

// Points at a pixel, and gives the heading of the note there, such as "Pine Sap 100%".
pub fn Viewing.note_heading_at(self, x: F64, y: F64) -> Text {
  @tab.point_at(css("canvas"), x, y)
  @note().first() else ""
}

// The title panel's Ants, Mounds, Founded and Abandoned.
pub fn Viewing.tally(self) -> List<Text> { @tab.texts(css(".tally dd")) }

// The name on the card, if one is open.
pub fn Viewing.card(self) -> Text? { @tab.texts(css(".mound-card h2")).first() }

// The open card's three totals.
pub fn Viewing.totals(self) -> List<Text> { @tab.texts(css(".supplies dt + dd")) }

// The open card's rows under "From neighbors" or "To neighbors".
pub fn Viewing.rows(self, heading: Str) -> Text {
  @tab.texts(css("ul[aria-label='{heading}'] li")).join(", ")
}

// The supply map's arrows as a screen reader hears them, from the widest to the narrowest.
pub fn Viewing.arrows(self) -> List<Text> {
  List.filled_by(@tab.count(css(".arrow")), k => @tab.name_of(css(".arrow:nth-child({k + 1})")))
}

pub fn brightness(color: TestColor) -> Int { (color.r + color.g + color.b) / 3 }

// The average brightness of ten of these places, spread through the list.
pub fn Viewing.average_brightness(self, places: [Vec2]) -> Int {
  expect places.size >= 10
  List.filled_by(10, k => brightness(@color_at(places[k * places.size / 10]))).sum() / 10
}

pub fn Viewing.is_in_window(self, at: Vec2) -> Bool {
  (x, y) = @camera.to_window(at)
  20 < x < F64(@width - 20) and 20 < y < F64(@height - 20)
}

// Whether a place is in the window, and isn't behind a trunk or a crown.
pub fn Viewing.is_in_plain_view(self, at: Vec2) -> Bool {
  @is_in_window(at) and not @world.habitat.forest.trees.any(tree => {
    (aside, above) = ((at.x - tree.at.x).abs(), (tree.at.y - at.y) / tree.height())
    -0.05 < above < 1.1 and aside < (if above < 0.28 { 16 } else { 65 })
  })
}

// Places on a grid over the window, which are in plain view and clear of the mounds.
pub fn Viewing.open_ground(self) -> List<Vec2> {
  List
    .filled_by(160 * 100, k => @camera.to_land(F64(k % 160 * 6), F64(k / 160 * 6)))
    .filter(at => @is_in_plain_view(at) and @world.habitat.mounds_near(at, 65) == 0)
}

import shading { Vec2, vec2 }
import test_tabs { BrowserTab, TestColor, css, open_blank_tab, open_tab, wait }
import ./life/world { World }
import ./page/camera { Camera }

with test_tabs

const width = 960
const height = 600

// With reduced motion the page opens paused, so it shows just what `World.established(1)` holds.
fn open_still() -> BrowserTab {
  tab = open_blank_tab()
  tab.add_gpu()
  tab.set_reduced_motion(true)
  tab.resize(width, height)
  tab.set_gpu_drawing(false)
  tab.visit("/")
  redraw(tab)
  tab
}

// A test's GPU is slow, so it only draws when there's something to look at.
fn redraw(tab: BrowserTab) {
  wait(50ms)
  tab.set_gpu_drawing(true)
  wait(35ms)
  tab.set_gpu_drawing(false)
}

fn opening_camera(world: World) -> Camera { Camera.new(world.center(), width, height) }

fn color_of(tab: BrowserTab, camera: Camera, at: Vec2) -> TestColor {
  (x, y) = camera.to_window(at)
  tab.color_at(css("canvas"), x, y)
}

fn brightness(color: TestColor) -> Int { (color.r + color.g + color.b) / 3 }

// Places on a grid over the middle of the window.
fn places_in_view(camera: Camera) -> List<Vec2> {
  List.filled_by(120 * 70, k => camera.to_land(F64(120 + k % 120 * 6), F64(90 + k / 120 * 6)))
}

// The average brightness of ten of these places, spread through the list.
fn average_brightness(tab: BrowserTab, camera: Camera, places: [Vec2]) -> Int {
  expect places.size >= 10
  var sum = 0
  for k in 0..10 {
    sum += brightness(color_of(tab, camera, places[k * places.size / 10]))
  }

  sum / 10
}

test "busy roads are paler than the forest floor" {
  set_time_limit(2m)
  (tab, world) = (open_still(), World.established(1))
  camera = opening_camera(world)
  roads = world.habitat.roads
  busy = places_in_view(camera).filter(at => roads.patch_at(at).traffic > 2)
  untrodden = places_in_view(camera).filter(at => roads.patch_at(at).wear == 0)
  expect average_brightness(tab, camera, busy) > average_brightness(tab, camera, untrodden) + 30
}

test "a browser with no GPU is told so" {
  tab = open_tab("/")
  expect tab.is_visible("This page needs WebGPU.")
}

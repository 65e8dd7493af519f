// The canvas, and what a pointer does on it and on the signs and panels that lie over it.
import browser
import extra/gestures
import ./hand
import ./session
import ./viewpoint

// Every surface shares these, since a pinch may have a finger on each of two.
var pointers = gestures.Pointers.new()
var has_pressed_forest = false

// Whether the latest press has been the only one. A pinch's other finger may be on any panel.
var is_alone = true

// Whether the latest press on a surface ended as a tap, and not as a drag or a pinch.
pub var was_tap = false

// Where the mouse last moved to, on any part of the page.
var mouse: (F64, F64)? = none

pub view Stage() {
  <Surface class="stage" on.mount={watch_whole_page()}>
    <canvas
      role="img"
      aria-label="A forest floor, where wood ants stream along roads between their mounds and the trees."
      on.mount={session.show_on(element)}
    ></canvas>
  </Surface>
}

// Something that the viewer can drag, pinch or scroll to look around. The tool works only where the
// forest isn't covered.
//
// A browser follows a finger's tap with a click on whatever is there by then, such as a card that
// the tap has just opened. Preventing the touch's end calls that off.
pub view Surface(children: view(), ...div) {
  <div
    class="surface"
    on.pointerdown={press(in_window(event))}
    on.pointermove={move(in_window(event))}
    on.pointerup={lift(in_window(event))}
    on.pointerenter={hover(in_window(event), is_in_use: false)}
    on.pointerleave={leave(in_window(event))}
    on.pointercancel={@pointers.cancel(event)}
    on.touchend.prevent={}
    on.wheel.prevent={viewpoint.move(gestures.wheel(in_window(event), always_zooms: true))}
    ...
  >
    children()
  </div>
}

fn watch_whole_page() {
  window.on_pointerdown(event => @is_alone = event.is_primary)
  window.on_pointermove(event => {
    if event.pointer_type != "touch" { @mouse = (event.client_x, event.client_y) }
  })

  // A sign can go while it's being dragged, and then the pointer may be lifted anywhere.
  window.on_pointerup(event => @pointers.cancel(PointerEvent { id: event.pointer_id }))
}

fn press(event: PointerEvent) {
  @pointers.press(event)
  @was_tap = false

  // This goes by the target, since a browser counts a finger that's just beside a sign as on it.
  @has_pressed_forest = browser.event_of(event.handle)?.target?.as<HTMLCanvasElement>() is not none
  hover(event, is_in_use: true)
}

fn move(event: PointerEvent) {
  hover(event, is_in_use: @mouse != (event.x, event.y))
  if @pointers.move(event) is some(motion) { viewpoint.move(motion) }
}

fn lift(event: PointerEvent) {
  @was_tap = @pointers.lift(event) and @is_alone
  if @was_tap and event.button == 0 and @has_pressed_forest and is_on_forest(event) {
    hand.tap(viewpoint.camera.to_land(event.x, event.y))
  }
}

// A browser also reports a mouse that's lying still, whenever something else comes under it. That
// mustn't take the aim from the keys.
fn hover(event: PointerEvent, is_in_use: Bool) {
  if event.touch or (hand.is_aimed_by_keys and not is_in_use) { return }
  hand.hover((event.x, event.y), is_covered: not is_on_forest(event))
}

fn leave(event: PointerEvent) {
  has_moved = @mouse is some(last) and last != (event.x, event.y)
  if event.touch or (hand.is_aimed_by_keys and not has_moved) { return }
  hand.hover(none)
}

// The camera measures from the window's corner, and not the surface's.
fn in_window(event: PointerEvent) -> PointerEvent {
  PointerEvent { ..event, x: event.client_x, y: event.client_y }
}

// A pointer that's down keeps reporting to the surface that it pressed, wherever it has gone since.
fn is_on_forest(event: PointerEvent) -> Bool {
  document.element_from_point(event.x, event.y)?.as<HTMLCanvasElement>() is not none
}

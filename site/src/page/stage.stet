// The canvas, and what a pointer does on it and on the signs and panels that lie over it.
import browser
import extra/gestures
import ./hand
import ./session
import ./viewpoint

pub view Stage() {
  <Surface class="stage" on.mount={watch_whole_page()}>
    <canvas
      role="img"
      aria-label="A forest floor, where wood ants stream along roads between their mounds and the trees."
      on.mount={session.show_on(element)}
    ></canvas>
  </Surface>
}

// Something that the viewer can drag, pinch or scroll to look around. The tool works only where the
// forest isn't covered.
//
// A browser follows a finger's tap with a click on whatever is there by then, such as a card that
// the tap has just opened. Preventing the touch's end calls that off.
pub view Surface(children: view(), ...div) {
  <div
    class="surface"
    on.pointerdown={press(in_window(event))}
    on.pointermove={move(in_window(event))}
    on.pointerup={lift(in_window(event))}
    on.pointerenter={follow_mouse(in_window(event), :entering)}
    on.pointerleave={follow_mouse(in_window(event), :leaving)}
    on.pointercancel={@pointers.cancel(event)}
    on.touchend.prevent={}
    on.wheel.prevent={viewpoint.move(gestures.wheel(in_window(event), always_zooms: true))}
    ...
  >
    children()
  </div>
}

// A button on a surface. A tap or the keys work it, but a drag or a pinch from it doesn't.
//
// The empty handlers hold on to the mouse, so that its click comes here even after a drag. On a
// surface, a finger sends no click, so the end of its touch stands in for one.
pub view SurfaceButton(children: view(), on.tap, ...button) {
  <button
    on.pointerdown={}
    on.pointermove={}
    on.touchend={if @latest_press is :tapped { on.tap() }}
    on.click={if @latest_press is :tapped or is_by_keys(event) { on.tap() }}
    ...
  >
    children()
  </button>
}

fn is_by_keys(click: PointerEvent) -> Bool { click.click_count == 0 }

// A surface hears only of the pointers that are on it. These hear of them all, after it has.
fn watch_whole_page() {
  // A pinch's other finger may be on any panel.
  window.on_pointerdown(event => {
    if edit @latest_press is :landed(_, is_alone) { is_alone = event.is_primary }
  })

  // A sign can go while it's being dragged, and then the pointer may be lifted anywhere.
  window.on_pointerup(event => @pointers.cancel(PointerEvent { id: event.pointer_id }))

  window.on_pointermove(event => {
    if event.pointer_type != "touch" { @mouse_seen_at = (event.client_x, event.client_y) }
  })
}

// ## Taps, drags and pinches

// A press on a surface is a tap if it's lifted where it landed, and no other finger has been down
// meanwhile. Otherwise it gets no further than `landed`.
type Press = none_yet | landed(is_on_forest: Bool, is_alone: Bool) | tapped

// Every surface shares these, since a pinch may have a finger on each of two.
var pointers = gestures.Pointers.new()
var latest_press = Press.none_yet

fn press(event: PointerEvent) {
  @pointers.press(event)

  // This goes by the target, since a browser counts a finger that's just beside a sign as on it.
  is_on_forest = browser.event_of(event.handle)?.target?.as<HTMLCanvasElement>() is not none
  @latest_press = :landed(is_on_forest, is_alone: true)
  follow_mouse(event, :pressing)
}

fn move(event: PointerEvent) {
  follow_mouse(event, :moving)
  if @pointers.move(event) is some(motion) { viewpoint.move(motion) }
}

// A tap is on the forest only if it both landed and was lifted there.
fn lift(event: PointerEvent) {
  has_stayed_put = @pointers.lift(event)
  :landed(is_on_forest, is_alone) = @latest_press else return
  if not (has_stayed_put and is_alone) { return }

  @latest_press = :tapped
  if event.button == 0 and is_on_forest and is_over_forest(event) {
    hand.tap(viewpoint.camera.to_land(event.x, event.y))
  }
}

// ## The mouse's aim

// What a browser says that the mouse is doing on a surface.
type MouseReport = entering | moving | pressing | leaving

// Where the mouse last moved to, on any part of the page.
var mouse_seen_at: (F64, F64)? = none

fn follow_mouse(event: PointerEvent, report: MouseReport) {
  if event.touch or (hand.aim is :keys(_, _) and not is_mouse_in_use(event, report)) { return }
  hand.hover(
    if report == :leaving {
      :nowhere
    } else if is_over_forest(event) {
      :mouse(event.x, event.y)
    } else {
      :mouse_on_panel(event.x, event.y)
    }
  )
}

// A browser also reports a mouse that's lying still, whenever something else comes under it. That
// mustn't take the aim from the keys.
fn is_mouse_in_use(event: PointerEvent, report: MouseReport) -> Bool {
  match (report, @mouse_seen_at) {
    (:pressing, _) => true
    // If it has really moved in, a move is reported next.
    (:entering, _) => false
    (:moving | :leaving, some(last)) => last != (event.x, event.y)
    // There's no last place until its first move.
    (:moving | :leaving, none) => report == :moving
  }
}

// ## Where a pointer is

// The camera measures from the window's corner, and not the surface's.
fn in_window(event: PointerEvent) -> PointerEvent {
  PointerEvent { ..event, x: event.client_x, y: event.client_y }
}

// A pointer that's down keeps reporting to the surface that it pressed, wherever it has gone since.
fn is_over_forest(event: PointerEvent) -> Bool {
  document.element_from_point(event.x, event.y)?.as<HTMLCanvasElement>() is not none
}

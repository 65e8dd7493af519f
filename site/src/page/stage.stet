// The canvas, and what a pointer does on it.
import browser
import extra/gestures
import ./hand
import ./session
import ./viewpoint

pub view Stage() {
  var pointers = gestures.Pointers.new()

  <canvas
    role="img"
    aria-label="A forest floor, where wood ants stream along roads between their mounds and the trees."
    on.mount={session.show_on(element)}
    on.pointerdown={@pointers.press(event)}
    on.pointermove={
      if not event.touch { hand.hover((event.x, event.y)) }
      if @pointers.move(event) is some(motion) { viewpoint.move(motion) }
    }
    on.pointerup={
      if @pointers.lift(event) and event.button == 0 {
        hand.tap(viewpoint.camera.to_land(event.x, event.y))
      }
    }
    on.pointerleave={hand.hover(none)}
    on.pointercancel={@pointers.cancel(event)}
    on.wheel.prevent={viewpoint.hear_wheel(event)}
  ></canvas>
}

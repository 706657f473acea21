// The canvas, which turns a mouse's and fingers' events into the viewer's inputs.
import browser
import shading { Vec2, vec2 }
import extra/gestures { Motion, Pointers }
import ../session

fn share_of(event: PointerEvent, x: F64, y: F64) -> Vec2 {
  vec2(F32(x / max(event.width, 1.0)), F32(y / max(event.height, 1.0)))
}

fn move(event: PointerEvent, motion: Motion) {
  (about, slide) = (share_of(event, motion.x, motion.y), share_of(event, motion.dx, motion.dy))
  session.send(:cancel)
  session.send(:move(about, F32(motion.scale), slide))
}

pub view Stage() {
  var pointers = Pointers()

  fn press(event: PointerEvent) {
    if event.button != 0 { return }
    @pointers.press(event)

    // A second finger is the start of a pinch.
    session.send(
      if @pointers.count() == 1 { :press(share_of(event, event.x, event.y)) } else { :cancel }
    )
  }

  fn follow(event: PointerEvent) {
    if not event.touch { session.send(:hover(share_of(event, event.x, event.y))) }
    if @pointers.move(event) is some(motion) { move(event, motion) }
  }

  <canvas
    role="img"
    aria-label="Herds of round grazers, which keep to where the red and blue shadows of stone towers cross."
    on.mount={session.show_on(element)}
    on.pointerdown={press(event)}
    on.pointermove={follow(event)}
    on.pointerup={
      @pointers.lift(event)
      session.send(:release)
    }
    on.pointercancel={
      @pointers.cancel(event)
      session.send(:cancel)
    }
    on.pointerleave={session.send(:hover(none))}
    on.wheel={
      event.prevent_default()
      move(event, gestures.wheel(event, always_zooms: true))
    }
  ></canvas>
}

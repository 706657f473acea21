// The canvas, which turns a mouse's, fingers' and keys' events into the viewer's inputs.
import browser
import shading { Vec2, vec2 }
import extra/gestures { Motion, Pointers }
import ../session

// An arrow key moves the ring by this share of the window, and it stops this far from the edges.
const ring_step: F32 = 0.02
const ring_margin: F32 = 0.04

fn is_press(event: KeyEvent) -> Bool { event.key is "Enter" | " " }

fn share_of(event: PointerEvent, x: F64, y: F64) -> Vec2 {
  vec2(F32(x / max(event.width, 1.0)), F32(y / max(event.height, 1.0)))
}

fn move_view(event: PointerEvent, motion: Motion) {
  (about, slide) = (share_of(event, motion.x, motion.y), share_of(event, motion.dx, motion.dy))
  session.send(:cancel)
  session.send(:move_view(about, F32(motion.scale), slide))
}

pub view Stage() {
  var pointers = Pointers()

  // Where the keys act. It's shown by the same ring as the mouse's place, and follows the mouse.
  var ring = vec2(0.5, 0.5)

  fn aim(at: Vec2) {
    @ring = at
    session.send(:hover(at))
  }

  fn press(event: PointerEvent) {
    if event.button != 0 { return }
    @pointers.press(event)

    // A second finger is the start of a pinch.
    session.send(
      if @pointers.count() == 1 { :press(share_of(event, event.x, event.y)) } else { :cancel }
    )
  }

  fn follow(event: PointerEvent) {
    if not event.touch { aim(share_of(event, event.x, event.y)) }
    if @pointers.move(event) is some(motion) { move_view(event, motion) }
  }

  fn press_key(event: KeyEvent) {
    if is_press(event) {
      event.prevent_default()
      aim(@ring)
      if not event.repeat { session.send(:press(@ring)) }
    } else if gestures.key(event, 1.0, 1.0) is some(motion) {
      event.prevent_default()
      steer(motion)
    }
  }

  // A motion says how the picture would slide, by a tenth of the window. The ring goes the other
  // way instead, and the picture only slides once the ring can go no further.
  fn steer(motion: Motion) {
    wanted = @ring - vec2(F32(motion.dx), F32(motion.dy)) * (10 * ring_step)
    aim(wanted.map(share => share.clamp(ring_margin, 1 - ring_margin)))
    session.send(:cancel)
    session.send(:move_view(@ring, F32(motion.scale), @ring - wanted))
  }

  fn lift_key(event: KeyEvent) {
    if is_press(event) { session.send(:release) }
    if event.key == "Tab" { aim(@ring) }
  }

  <canvas
    id="plain"
    role="application"
    tabindex="0"
    aria-label="Herds of round grazers, which keep to where the red and blue shadows of stone towers cross."
    on.mount={session.show_on(element)}
    on.pointerdown={press(event)}
    on.pointermove={follow(event)}
    on.pointerup={
      @pointers.lift(event)
      session.send(:release)
    }
    on.pointercancel={
      @pointers.cancel(event)
      session.send(:cancel)
    }
    on.pointerleave={session.send(:hover(none))}
    on.keydown={press_key(event)}
    on.keyup={lift_key(event)}
    on.blur={
      session.send(:cancel)
      session.send(:hover(none))
    }
    on.wheel={
      event.prevent_default()
      move_view(event, gestures.wheel(event, always_zooms: true))
    }
  ></canvas>
}

// A map of the sky, with the horizon at its rim, on which the viewer drags the suns.
import math { pi }
import shading { Vec2, direction, vec2 }
import ../land/sky { Star, Sun }
import ../session
import ../viewer/report { Report }

// These are in the drawing's units, and it's 120 of those across.
const horizon: F32 = 48
const below_horizon: F32 = 53

// A key moves a sun by this angle.
const nudge: F32 = 0.08

fn place_of(sun: Sun) -> Vec2 {
  direction(sun.bearing)
    * (if sun.height > 0 { horizon * (1 - sun.height / (pi / 2)) } else { below_horizon })
}

fn sun_at(place: Vec2) -> Sun {
  Sun { bearing: place.y.atan2(place.x), height: (1 - place.length() / horizon) * (pi / 2) }
}

fn place_under(event: PointerEvent) -> Vec2 {
  vec2(F32(event.x / max(event.width, 1.0)), F32(event.y / max(event.height, 1.0))) * 120 - 60
}

// As on a compass, north is at the top.
fn compass_degrees(sun: Sun) -> Int {
  (sun.bearing.to_degrees() + 90).round().to_int_clamped().floor_mod(360)
}

fn describe(sun: Sun) -> Text {
  height = if sun.height > 0 { "{sun.height.to_degrees().to_fixed(0)}° high" } else { "set" }
  "bearing {compass_degrees(sun)}°, {height}"
}

pub view Dial(report: Report) {
  // The sun that each pointer has hold of.
  var held = Map<Int, Star>()

  fn drag(event: PointerEvent) {
    if @held.get(event.id) is some(star) {
      session.send(:place_sun(star, sun_at(place_under(event))))
    }
  }

  fn grab(event: PointerEvent) {
    nearest = Star.all.min_by(star => (place_of(report.sun(star)) - place_under(event)).length())
      else panic("there are two suns")
    if event.button != 0 or @held.any((id, star) => star == nearest and id != event.id) { return }
    @held[event.id] = nearest
    drag(event)
  }

  fn let_go(event: PointerEvent) { _ = @held.swap_remove(event.id) }

  <section class="dial" class.night={report.is_night} aria-label="The sky">
    <svg
      viewBox="-60 -60 120 120"
      on.pointerdown={grab(event)}
      on.pointermove={drag(event)}
      on.pointerup={let_go(event)}
      on.pointercancel={let_go(event)}
    >
      <circle class="sky" r={horizon}/>
      <circle class="ring" r={horizon * 2 / 3}/>
      <circle class="ring" r={horizon / 3}/>
      if not report.is_night {
        for star in Star.all { <Shadow star={star} sun={report.sun(star)}/> }
      }
      <circle class="tower" r="4"/>
      for star in Star.all { <SunHandle star={star} sun={report.sun(star)}/> }
    </svg>
    <p class="muted">"Drag the suns"</p>
  </section>
}

// The shadow of a little tower in the middle shows what moving a sun will do.
view Shadow(star: Star, sun: Sun) {
  tip = sun.away() * min(sun.reach(12), horizon - 5)

  <line class="shadow from-{star.name}" x2={tip.x} y2={tip.y}/>
}

view SunHandle(star: Star, sun: Sun) {
  fn move(turn: F32, lift: F32) { session.send(:nudge_sun(star, turn, lift)) }

  place = place_of(sun)

  <circle
    class="sun sun-{star.name}"
    cx={place.x}
    cy={place.y}
    r={if star == :red { 7.5 } else { 6.0 }}
    tabindex="0"
    role="slider"
    aria-label="The {star.name} sun"
    aria-valuemax="359"
    aria-valuenow={compass_degrees(sun)}
    aria-valuetext={describe(sun)}
    on.keydown.left.prevent={move(-nudge, 0)}
    on.keydown.right.prevent={move(nudge, 0)}
    on.keydown.up.prevent={move(0, nudge)}
    on.keydown.down.prevent={move(0, -nudge)}
  />
}

// Tapping and pressing on the plain, for a viewer that has no page.
import shading { Vec2, vec2 }
import ../viewer/viewer { Pace, Viewer }
import ./time { watch_for }

pub fn uv_of(viewer: Viewer, place: Vec2) -> Vec2 {
  (viewer.lens.turn().place(place) - viewer.lens.camera().top_left) / viewer.lens.camera().size
}

// Any place in the window, for a test to generate.
pub fn share(x: u8, y: u8) -> Vec2 { vec2(F32(x), F32(y)) / 255 }

pub fn tap_at(edit viewer: Viewer, place: Vec2) {
  viewer.handle(:press(uv_of(viewer, place)))
  viewer.handle(:release)
}

pub fn is_crossed_out(viewer: Viewer, place: Vec2) -> Bool {
  viewer.refusal is some((at, _)) and (at - place).length() < 0.01
}

// Holds for this many ticks, and then gives a tower the time to rise or sink.
pub fn press_for(edit viewer: Viewer, place: Vec2, held: Int, pace: Pace = :usual) {
  viewer.handle(:press(uv_of(viewer, place)))
  for _ in 0..held { viewer.step(pace) }
  viewer.handle(:release)
  watch_for(edit viewer, 3, pace: pace)
}

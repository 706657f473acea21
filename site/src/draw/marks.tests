import shading { vec2 }
import ../helpers/places { far_bloom }
import ../helpers/taps { tap_at, uv_of }

// Rests the mouse on a place, and looks for the dashes of a ring all round this center.
fn expect_ring(edit viewer: Viewer, mouse: Vec2, center: Vec2, radius: F32) {
  viewer.handle(:hover(uv_of(viewer, mouse)))
  dashes = pointer_marks(viewer)
  expect dashes.size == 16
  expect dashes.all(dash => (dash.from - center).length().is_near(radius, 0.01))
}

test "the dashed ring shows what a tap would pick, or the ground that it would take" {
  var viewer = Viewer(1.6)
  (open_ground, on_stone) = (vec2(-14, -30), vec2(22, 0))
  grazer = copy viewer.world.herds.grazers[12].gait.at
  expect_ring(edit viewer, open_ground, open_ground, 4.32)
  expect_ring(edit viewer, on_stone, vec2(22, 4), 5.18)
  expect_ring(edit viewer, grazer - vec2(0, 0.3), grazer, 2.1)

  viewer.handle(:toggle_bloom_move)
  expect_ring(edit viewer, on_stone, on_stone, 2)
  expect_ring(edit viewer, vec2(52, 2), far_bloom, 7)

  tap_at(edit viewer, far_bloom)
  expect_ring(edit viewer, on_stone, on_stone, 6)
}

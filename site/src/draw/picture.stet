// Draws the world, from the ground up.
import browser
import gpu
import graphics { Frame }
import shading { Camera2d }
import ../world { World }
import ./creatures
import ./figures
import ./ground
import ./light { Light }
import ./shadows
import ./stones

pub fn draw(world: World, camera: Camera2d, canvas: HTMLCanvasElement) {
  var frame = Frame.new(canvas)
  light = Light.of(world.sky, camera.size.y / F32(frame.height))
  shadow_map = shadows.draw_map(edit frame, camera, world)
  figure_map = figures.draw_map(edit frame, camera, world, light)
  extent = world.plain.extent

  frame.render_to_screen(shading.black, (edit pass) => {
    pass.camera = camera
    pass.fill(pixel => {
      (shadow, figure) = (shadow_map.sample(pixel.uv), figure_map.sample(pixel.uv))
      ground.color_at(pixel.position_2d(), shadow, figure, extent, light)
        + figures.glow_at(figure_map, pixel.uv, light)
    })

    pass.draw_quads(
      gpu.Buffer.of(stones.slabs(world.plain.towers)),
      :premultiplied,
      slab => slab.quad(),
      (pixel, slab) => slab.color_at(pixel.position_2d(), light),
    )
    pass.draw_quads(
      gpu.Buffer.of(creatures.all(world)),
      :premultiplied,
      creature => creature.quad(),
      (pixel, creature) => {
        shadow = shadow_map.sample((creature.at - camera.top_left) / camera.size)
        creature.color_at(pixel.position_2d(), shadow, light)
      },
    )
  })
}

// Draws the world, from the ground up.
import browser
import gpu
import graphics { Frame, RenderPass, Texture }
import shading
import ../viewer/turn { Turn }
import ../viewer/viewer { Viewer }
import ../world { World }
import ./creatures
import ./figures
import ./flowers { Flower }
import ./ground
import ./light { Light }
import ./marks
import ./puffs
import ./shadows
import ./stones

pub fn draw(viewer: Viewer, canvas: HTMLCanvasElement) {
  var frame = Frame.new(canvas)
  world = viewer.world
  (camera, turn) = (viewer.lens.camera(), viewer.lens.turn())
  light = Light.of(world.sky, camera.size.y / F32(frame.height), turn)
  shadow_map = shadows.draw_map(edit frame, camera, world, turn)
  figure_map = figures.draw_map(edit frame, camera, world, turn, light)
  in_bloom = flowers.all(world, turn, pixel: light.pixel)

  frame.render_to_screen(shading.black, (edit pass) => {
    pass.camera = camera
    draw_ground(edit pass, world, turn, shadow_map, figure_map, light)
    draw_flowers(edit pass, in_bloom.filter(flower => not flower.is_in_front), shadow_map, light)
    draw_puffs(edit pass, world, turn, light)
    draw_towers(edit pass, world, turn, light)

    // Rings and lines go under the grazers, so that they cover no faces.
    draw_marks(edit pass, viewer, light)
    draw_grazers(edit pass, viewer, shadow_map, light)
    draw_flowers(edit pass, in_bloom.filter(flower => flower.is_in_front), shadow_map, light)
  })
}

fn draw_ground(
  edit pass: RenderPass,
  world: World,
  turn: Turn,
  shadow_map: Texture,
  figure_map: Texture,
  light: Light,
) {
  (extent, lichen_map) = (world.plain.extent, ground.lichen_map(world.pasture))
  pass.fill(pixel => {
    at = turn.undone().place(pixel.position_2d())
    lichen = lichen_map.sample(at / extent / 2 + 0.5).r
    (shadow, figure) = (shadow_map.sample(pixel.uv), figure_map.sample(pixel.uv))
    figures.paint(ground.color_at(at, shadow, lichen, extent, light), figure, light)
      + figures.glow_at(figure_map, pixel.uv, light)
  })
}

fn draw_flowers(edit pass: RenderPass, shown: [Flower], shadow_map: Texture, light: Light) {
  camera = copy pass.camera
  pass.draw_quads(
    gpu.Buffer.of(shown),
    :alpha,
    flower => flower.quad(light),
    (pixel, flower) => {
      at = pixel.position_2d()
      flower.color_at(at, shadow_map.sample((at - camera.top_left) / camera.size), light)
    },
  )
}

fn draw_marks(edit pass: RenderPass, viewer: Viewer, light: Light) {
  pass.draw_quads(
    gpu.Buffer.of(marks.all(viewer)),
    :alpha,
    mark => mark.quad(light),
    (pixel, mark) => mark.color_at(pixel.position_2d(), light),
  )
}

fn draw_puffs(edit pass: RenderPass, world: World, turn: Turn, light: Light) {
  pass.draw_quads(
    gpu.Buffer.of(puffs.all(world, turn, light)),
    :alpha,
    puff => puff.quad(),
    (pixel, puff) => puff.color_at(pixel.position_2d(), light),
  )
}

fn draw_towers(edit pass: RenderPass, world: World, turn: Turn, light: Light) {
  pass.draw_quads(
    gpu.Buffer.of(stones.slabs(world.plain.towers.map(tower => turn.tower(tower)))),
    :premultiplied,
    slab => slab.quad(),
    (pixel, slab) => slab.color_at(pixel.position_2d(), light),
  )
}

// A grazer that's behind a tower is drawn over it, faintly, so that the viewer never loses a herd.
fn draw_grazers(edit pass: RenderPass, viewer: Viewer, shadow_map: Texture, light: Light) {
  camera = copy pass.camera
  pass.draw_quads(
    gpu.Buffer.of(creatures.all(viewer.world, viewer.lens.turn(), viewer.followed())),
    :premultiplied,
    creature => creature.quad(),
    (pixel, creature) => {
      shadow = shadow_map.sample((creature.at - camera.top_left) / camera.size)
      creature.color_at(pixel.position_2d(), shadow, light)
    },
  )
}

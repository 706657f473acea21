import ../viewer/turn { unturned }

test "a grazer is drawn thin just when its belly is under 10%" {
  world = World(false)
  thin = [belly.full / 10 - 1, belly.full / 10].map(left => {
    Creature.of(Grazer { ..world.herds.grazers[0], belly: left }, world, unturned, none).thin
  })

  expect thin == [1, 0]
}

test "a thin grazer's flanks are drawn in" {
  world = World(false)
  (fed, light) = (
    Creature.of(world.herds.grazers[0], world, unturned, none),
    Light.of(world.sky, 0.05, unturned),
  )
  (thin, flank) = (Creature { ..fed, thin: 1 }, vec2(0.85, -0.45))
  expect fed.animal(flank, Vec2.zero(), light).a == 1
  expect thin.animal(flank, Vec2.zero(), light).a == 0
}

import ./helpers/time { dawn, dusk, run_until }
import ./rules/belly
import ./viewer/viewer { Pace, Viewer }
import ./world { World }

test "the diary gains a row at each dusk, as things stood just before, and keeps the last seven" {
  set_time_limit(3m)
  var world = World(false)
  for day in 1..=8 {
    run_until(edit world, dusk(day) - 1)
    expect world.diary.entries.size == day - 1
    eaten = 100 - F32(world.pasture.petals_left()) / (27 * belly.one_percent)

    world.step()
    (row, grazers) = (world.diary.entries[min(day, 7) - 1], world.herds.grazers)
    mean_belly = F32(grazers.sum(grazer => Int(grazer.belly))) / (45 * belly.one_percent)
    expect world.sky.is_night() and row.day == day
    expect row.burrowings == grazers.count(grazer => grazer.body.is_burrowed)
    expect row.lead == grazers.sum(grazer => Int(grazer.mind.lead)) / 45
    expect F32(row.belly).is_near(mean_belly, 0.5)
    expect row.eaten is some(percent) and F32(percent).is_near(eaten, 0.6)
  }

  expect world.diary.entries.map(entry => entry.day) == [2, 3, 4, 5, 6, 7, 8]
  expect world.diary.entries.any(entry => entry.burrowings > 0)
}

// The diary after two days, with the paces taking turns.
fn kept_at(paces: [Pace]) -> Diary {
  var viewer = Viewer(1.6)
  while viewer.world.sky.tick < dawn(3) {
    for pace in paces { viewer.step(pace) }
  }

  viewer.world.diary
}

test "the rows are the same whether time was hurried, paused or left alone" {
  set_time_limit(3m)
  left_alone = kept_at([:usual])
  expect left_alone.entries.size == 2
  expect kept_at([:hurried]) == left_alone and kept_at([:paused, :usual]) == left_alone
  expect kept_at([:hurried, :paused, :hurried, :usual]) == left_alone
}

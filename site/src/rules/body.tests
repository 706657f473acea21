// Counts the ticks until a cold body burrows, and gives up after a minute.
fn ticks_to_burrow(overhead: Overhead) -> Int? {
  var body = Body()
  for tick in 1..=3600 {
    body.endure(overhead)
    if body.is_burrowed { return tick }
  }

  none
}

test "two suns overheat a grazer in four seconds, one in eight, and full shade never" {
  expect ticks_to_burrow(:day(:open, :open)) == 240
  expect ticks_to_burrow(:day(:tower, :open)) == 480
  expect ticks_to_burrow(:day(:open, :tower)) == 480
  expect ticks_to_burrow(:day(:tower, :tower)) is none
  expect ticks_to_burrow(:night) is none
}

test "a neighbor's shade buys four seconds and no more" {
  expect ticks_to_burrow(:day(:tower, :neighbor)) == 240 + 480
  expect ticks_to_burrow(:day(:neighbor, :neighbor)) == 240 + 240
}

test "a burrowed grazer waits for night, even when shade passes over it" {
  var body = Body()
  for _ in 0..240 { body.endure(:day(:open, :open)) }
  for _ in 0..3600 { body.endure(:day(:tower, :tower)) }
  expect body.is_burrowed and not body.can_rest()

  body.endure(:night)
  expect body.can_rest()
}

// A body that was cold, and has had this over it for so many ticks.
pub fn warmed(overhead: Overhead, for_ticks: Int) -> Body {
  var body = Body()
  for _ in 0..for_ticks { body.endure(overhead) }
  body
}

// Counts the ticks until a cold body burrows, and gives up after a minute.
fn ticks_to_burrow(overhead: Overhead) -> Int? {
  var body = Body()
  for tick in 1..=3600 {
    body.endure(overhead)
    if body.is_burrowed { return tick }
  }

  none
}

test "two suns overheat a grazer in two and a half seconds, one in five, and full shade never" {
  expect ticks_to_burrow(:day(:open, :open)) == 150
  expect ticks_to_burrow(:day(:tower, :open)) == 300
  expect ticks_to_burrow(:day(:open, :tower)) == 300
  expect ticks_to_burrow(:day(:tower, :tower)) is none
  expect ticks_to_burrow(:night) is none
}

test "a neighbor's shade buys four seconds and no more" {
  expect ticks_to_burrow(:day(:tower, :neighbor)) == 240 + 300
  expect ticks_to_burrow(:day(:neighbor, :neighbor)) == 240 + 150
}

test "a burrowed grazer waits for night, even when shade passes over it" {
  var body = Body()
  for _ in 0..150 { body.endure(:day(:open, :open)) }
  for _ in 0..3600 { body.endure(:day(:tower, :tower)) }
  expect body.is_burrowed and not body.can_rest()

  body.endure(:night)
  expect body.can_rest()
}

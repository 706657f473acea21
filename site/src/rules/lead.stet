// What a grazer learns: its lead, which is how long before the end of its shade it looks for more.
// One that waits too long is caught in the sun, and one that never waits does nothing but run.
import ./body { Heat, heat_limit }
import ./ticks

const shortest = ticks.per_second / 4
pub const longest = 6 * ticks.per_second

pub type Lead = Int where shortest <= it <= longest

// Every grazer starts out by leaving at the last moment.
pub const naive: Lead = shortest

// `change` is how many ticks a lesson adds to the lead.
pub table Lesson | change: Int {
  overheated     | 90
  caught_out     | 40
  arrived_cool   | -6
}

pub fn learn(lead: Lead, lesson: Lesson) -> Lead {
  // Being hurt by the suns always makes it leave earlier, until it can't leave any earlier.
  claim if lesson != :arrived_cool { result > lead or result == longest }
  claim if lesson == :arrived_cool { result < lead or result == shortest }

  (lead + lesson.change).clamp(shortest, longest)
}

// One that has learned to leave early also puts up with less heat when it's squeezed out to the
// edge.
pub fn patience(lead: Lead) -> Heat { heat_limit / 2 - lead * 15 }

// And it allows for a run taking this many times as long as it looks.
pub fn allowance(lead: Lead) -> F32 { 1 + ticks.seconds(lead) * 0.05 }

expect patience(longest) == 600 and allowance(longest).is_near(1.3, 0.001)
expect learn(naive, :overheated) == 105 and learn(105, :arrived_cool) == 99

// How each of the last few days ended.

const most_days = 7

// `belly` and `eaten` are in percent, and `eaten` is none if no bloom opened. `lead` is in ticks.
pub data Entry { day: Int, belly: Int, eaten: Int?, burrowings: Int, lead: Int }

// The oldest entry comes first.
pub type Diary { pub readonly entries: List<Entry> = [] }
  claim @entries.size <= most_days

pub fn Diary.new() -> Diary { Diary {} }

pub fn Diary.add(edit self, entry: Entry) {
  if @entries.size == most_days { @entries.remove_range(0, 1) }
  @entries.push(entry)
}

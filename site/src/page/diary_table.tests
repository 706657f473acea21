import test_tabs { css }
import ../helpers/tabs { open_paused, open_phone, skip, world_on_page }
import ../helpers/time { dusk, run_until }
import ../world { World }

test "a row gives each figure with its unit" {
  entry = Entry { day: 8, belly: 31, eaten: 44, burrowings: 2, lead: 90 }
  expect Row.of(entry)
    == Row { day: "8", belly: "31%", eaten: "44%", burrowings: "2", lead: "1.5 s" }
  expect Row.of(Entry { ..entry, eaten: none }).eaten == "none opened"
}

// The first of these is README.md's example.
test "left alone, the first day ends with these figures on each plain" {
  set_time_limit(2m)
  (is_tall, due) = each(
    (false, Row { day: "1", belly: "61%", eaten: "36%", burrowings: "1", lead: "0.9 s" }),
    (true, Row { day: "1", belly: "69%", eaten: "55%", burrowings: "0", lead: "0.9 s" }),
  )

  var world = World(is_tall)
  run_until(edit world, dusk(1))
  expect world.diary.entries.map(entry => Row.of(entry)) == [due]
}

test "the diary opens by its button or by D, and at first says that no day has ended"
    with test_tabs {
  set_time_limit(4m)
  tab = open_paused()
  tab.click("Diary")
  expect tab.is_visible("No day has ended yet.")
  tab.click("Back to the plain")
  expect tab.count(css("dialog")) == 0
  tab.press("d")
  expect tab.is_visible("No day has ended yet.")
}

test "at dusk the open diary gains the day's row, which fits on a phone" with test_tabs {
  set_time_limit(16m)
  var world = world_on_page(is_tall: true)
  tab = open_phone()
  tab.press("d")
  skip(tab, edit world, 110)
  [Row { belly, eaten, burrowings, lead, .. }] =
    world.diary.entries.map(entry => Row.of(entry)) else panic("one day has ended")
  expect tab.texts(css(".diary th"))
    == ["Day", "Mean belly", "Blooms eaten", "Burrowings", "Leave early by"]
  expect tab.texts(css(".diary td")) == ["1", belly, eaten, burrowings, lead]
  expect not tab.is_visible("No day has ended yet.")

  (table, dialog) = (tab.bounding_box(css(".diary table")), tab.bounding_box(css(".diary")))
  expect table.x + table.width <= dialog.x + dialog.width <= 360.0
}

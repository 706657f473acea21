// The diary, in a dialog.
import fields
import extra/data_table
import widgets/dialog { Dialog }
import ../diary { Entry }
import ../rules/ticks

data Row { day: Text, belly: Text, eaten: Text, burrowings: Text, lead: Text }

Row is fields.Fields

fn Row.of(entry: Entry) -> Row {
  Row {
    day: "{entry.day}",
    belly: "{entry.belly}%",
    eaten: if entry.eaten is some(percent) { "{percent}%" } else { "none opened" },
    burrowings: "{entry.burrowings}",
    lead: "{ticks.seconds(entry.lead).to_fixed(1)} s",
  }
}

const headings: [(Str, Str); _] = [
  ("day", "Day"),
  ("belly", "Mean belly"),
  ("eaten", "Blooms eaten"),
  ("burrowings", "Burrowings"),
  ("lead", "Leave early by"),
]

pub view DiaryTable(entries: List<Entry>, on.close) {
  live columns = headings.map(
    ((field, label)) => data_table.column(field, label, sortable: false, numeric: true)
  )
  live table = data_table.table(entries.map(entry => Row.of(entry)), row => row.day, @columns)

  <Dialog class="diary" aria-label="The diary" on.close={on.close()}>
    <div class="stack">
      <h2>"The herds' diary"</h2>
      if entries.is_empty() {
        <p>"No day has ended yet."</p>
      } else {
        <data_table.Table table={@table} label="How each day ended" cards={false}/>
      }
      <button class="primary" on.click={on.close()}>"Back to the plain"</button>
    </div>
  </Dialog>
}

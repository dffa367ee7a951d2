// Finds the snapshots in a store, and describes them.
import io
import unicode
import ./names { Snapshot }

// Returns the finished snapshots among a store's entries, in the same order.
pub fn finished_in(entries: [io.Entry]) -> List<Snapshot> {
  entries.filter_map(entry => if entry.stat.kind is :folder {
    names.parse(entry.name)
  } else {
    none
  })
}

pub fn table_of(store: io.Folder) -> Text {
  entries = store.list()
  var rows: List<List<Text>> = [["SNAPSHOT", "STATE"]]
  for snapshot in finished_in(entries) { rows.push([snapshot.name(), snapshot.state.name]) }
  if entries.any(entry => entry.name == names.unfinished) {
    rows.push([names.unfinished, "unfinished"])
  }

  unicode.format_table(rows, [])
}

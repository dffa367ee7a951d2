// Finds the snapshots in a store, and describes them.
import io
import printf
import unicode
import ./names { Snapshot }
import ./space

// Returns the finished snapshots among a store's entries, in the same order.
pub fn finished_in(entries: [io.Entry]) -> List<Snapshot> {
  entries.filter_map(entry => if entry.stat.kind is :folder {
    names.parse(entry.name)
  } else {
    none
  })
}

// `usage` is none if the snapshot couldn't be measured.
pub data Row { name: Text, state: Text, usage: space.Usage? }

// Takes no lock, so it works during a run, and for users who can't make snapshots.
pub fn rows_of(store: io.Folder) -> List<Row> {
  entries = store.list()
  var rows = finished_in(entries).map(found => row_of(store, found.name(), found.state.name))
  if entries.any(entry => entry.name == names.unfinished) {
    rows.push(row_of(store, names.unfinished, "unfinished"))
  }

  rows
}

fn row_of(store: io.Folder, name: Str, state: Str) -> Row {
  usage = some(space.measure(store, name)) catch e {
    Log.line("linksnap: couldn't measure {e}")
    none
  }

  Row { name, state, usage }
}

pub fn table_of(rows: [Row], in_bytes: Bool) -> Text {
  var cells: List<List<Text>> = [["SNAPSHOT", "STATE", "FILES", "TOTAL", "ALONE"]]
  for row in rows {
    figures: List<Text> = if row.usage is some(usage) {
      ["{usage.files}", size_text(usage.total, in_bytes), size_text(usage.alone, in_bytes)]
    } else {
      ["?", "?", "?"]
    }

    cells.push([row.name, row.state] + figures)
  }

  unicode.format_table(cells, [:left, :left, :right, :right, :right])
}

fn size_text(bytes: Int, in_bytes: Bool) -> Text {
  if in_bytes { "{bytes}" } else { printf.format_size(bytes, :binary) }
}

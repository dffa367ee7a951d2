// Finds the snapshots in a store, and describes them.
import io
import printf
import unicode
import ./names { Snapshot }
import ./space

// Returns the finished snapshots among a store's entries, in the same order.
pub fn finished_in(entries: [io.Entry]) -> List<Snapshot> {
  claim every snapshot in result {
    snapshot.date.ends_with("Z")
      and any entry in entries { entry.stat.kind is :folder and snapshot.is_named(entry.name) }
  }

  entries.filter_map(entry => if entry.stat.kind is :folder {
    names.parse(entry.name)
  } else {
    none
  })
}

// Returns the names of the snapshots that are being deleted, in the same order.
pub fn dropping_in(entries: [io.Entry]) -> List<Text> {
  claim every name in result { name.ends_with(".dropping") }

  entries
    .filter(entry => entry.stat.kind is :folder and names.is_dropping(entry.name))
    .map(entry => entry.name)
}

// `usage` is none if the snapshot couldn't be measured.
pub type Row { pub readonly name: Text, pub readonly state: Text, pub readonly usage: space.Usage? }
  // Neither the unfinished tree nor a snapshot with gaps is ever called complete.
  claim if @state == "complete" {
    @name != ".linksnap-unfinished" and not @name.ends_with(".partial")
  }

  // Nor is one that may have lost files called complete or partial.
  claim if @state == "complete" or @state == "partial" { not @name.ends_with(".dropping") }

// Whether each row that's complete or partial has an entry of its name.
spec fn has_finished_rows(entries: [io.Entry], rows: [Row]) -> Bool {
  every row in rows {
    if row.state == "complete" or row.state == "partial" {
      any entry in entries { entry.name == row.name }
    }
  }
}

// Takes no lock, so it works during a run, and for users who can't make snapshots.
pub fn rows_of(store: io.Folder) -> List<Row> {
  // A row is complete or partial only if the store still has just that name once it's measured.
  claim before space.measure(_, _) { io.Folder.list.calls.size == 1 }
  claim if succeeds {
    io.Folder.list.calls.size == 2
      and last io.Folder.list returned entries
      and has_finished_rows(entries, result)
  }

  entries = store.list()
  finished = finished_in(entries)
  sizes = finished.map(found => measure(store, found.name()))
  unfinished = entries
    .first_where(entry => entry.name == names.unfinished)
    .map(_ => measure(store, names.unfinished))

  // A snapshot that has been dropped meanwhile may have lost files before they were counted.
  later = store.list()
  still_there = Set.of(later.map(entry => entry.name))
  var rows = List<Row>()
  for at, found in finished {
    invariant has_finished_rows(later, rows)

    name = found.name()
    if still_there.has(name) { rows.push(row_of(name, found.state.name, sizes[at])) }
  }

  for name in dropping_in(later) {
    measured = Measured.ok(space.measure_going(store, [name])) catch e { :failed(e) }
    rows.push(row_of(name, "dropping", measured))
  }

  rows.sort_by(row => row.name)
  if unfinished is some(measured) { rows.push(row_of(names.unfinished, "unfinished", measured)) }
  rows
}

// A failure is only reported once it's known that the snapshot gets a row.
type Measured = ok(space.Usage) | failed(io.Error)

fn measure(store: io.Folder, name: Str) -> Measured {
  Measured.ok(space.measure(store, name)) catch e { :failed(e) }
}

fn row_of(name: Str, state: Str, measured: Measured) -> Row {
  proved require if state == "complete" { name.ends_with("Z") }
  proved require if state == "partial" { name.ends_with(".partial") }
  claim result.name == name and result.state == state

  match measured {
    :ok(usage) => Row { name, state, usage }
    :failed(failure) => {
      Log.line("linksnap: couldn't measure {failure}")
      Row { name, state, usage: none }
    }
  }
}

pub fn table_of(rows: [Row], in_bytes: Bool) -> Text {
  var cells: List<List<Text>> = [["SNAPSHOT", "STATE", "FILES", "TOTAL", "ALONE"]]
  for row in rows { cells.push(row.cells(in_bytes)) }
  unicode.format_table(cells, [:left, :left, :right, :right, :right])
}

fn Row.cells(self, in_bytes: Bool) -> List<Text> {
  claim result.size == 5 and result[0] == @name and result[1] == @state

  figures: List<Text> = if @usage is some(usage) {
    ["{usage.files}", size_text(usage.total, in_bytes), size_text(usage.alone, in_bytes)]
  } else {
    ["?", "?", "?"]
  }

  [@name, @state] + figures
}

pub fn size_text(bytes: Int, in_bytes: Bool) -> Text {
  if in_bytes { "{bytes}" } else { printf.format_size(bytes, :binary) }
}

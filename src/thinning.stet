// Drops snapshots from a store.
import io
import ./eraser { Eraser }
import ./names { Snapshot }
import ./plans
import ./store { Existing }

// `dropped` has the names that `list` showed, `left` counts the finished snapshots that stay, and
// `freed` is in bytes.
pub data Outcome { dropped: List<Text> = [], left: Int, freed: Int = 0, has_failed: Bool = false }

type Run { eraser: Eraser = Eraser.new(), outcome: Outcome }

pub fn carry_out(path: Path, asked: [Text]) -> Outcome {
  store = Existing.open_alone(path)
  contents = store.contents()
  going = plans.to_drop(contents, asked)

  // These go first, since one may have the name that another snapshot is about to need.
  var run = Run { outcome: Outcome { left: contents.finished.size } }
  for name in contents.dropping { run.erase(store.top, name, listed_as: name) }
  run.drop_all(store.top, going)
  Outcome { ..run.outcome, freed: run.eraser.freed }
}

// A longer name may need room that a full disk doesn't have, until another snapshot has gone.
fn Run.drop_all(edit self, top: io.Folder, going: [Snapshot]) {
  var put_off = List<Snapshot>()
  for snapshot in going {
    @drop(top, snapshot) catch e {
      if e.reason is :full { put_off.push(snapshot) } else { @give_up(e) }
    }
  }

  for snapshot in put_off {
    @drop(top, snapshot) catch e { @give_up(e) }
  }
}

// Fails only if the snapshot can't be renamed.
fn Run.drop(edit self, top: io.Folder, snapshot: Snapshot) {
  // `erase` syncs the new name before it deletes anything.
  top.rename_new(snapshot.name(), snapshot.dropping_name(), durable: false)
  @outcome.left -= 1
  @erase(top, snapshot.dropping_name(), listed_as: snapshot.name())
}

fn Run.give_up(edit self, failure: io.Error) {
  eraser.report(failure)
  @outcome.has_failed = true
}

fn Run.erase(edit self, top: io.Folder, name: Str, listed_as: Str) {
  if @eraser.erase(top, name) {
    @outcome.dropped.push(listed_as)
  } else {
    @outcome.has_failed = true
  }
}

// Drops snapshots from a store.
import io
import ./eraser { Eraser }
import ./names { Snapshot }
import ./plans { Contents, Kept, Plan, Request }
import ./space
import ./store { Existing }

// `dropped` has the names that `list` showed, `left` counts the finished snapshots that stay, and
// `freed` is in bytes, or none if a dry run couldn't measure it.
pub data Outcome {
  dropped: List<Text> = [],
  kept: List<Kept>,
  left: Int,
  freed: Int? = none,
  has_failed: Bool = false,
}

fn plan_for(store: Existing, contents: Contents, request: Request) -> Plan {
  match request {
    :prune(rules) =>
      plans.to_prune(contents.finished, rules, store.last_snapshot(contents.finished))
    :drop(names) => Plan { going: plans.to_drop(contents, names) }
  }
}

// Says what `carry_out` would do.
pub fn dry_run(path: Path, request: Request) -> Outcome {
  claim never uses files except [files.read]

  store = Existing.open_to_read(path)
  contents = store.contents()
  plan = plan_for(store, contents, request)
  dropped = contents.dropping + plan.going.map(snapshot => snapshot.name())
  freed = some(space.measure_going(store.top, dropped).alone) catch e {
    Log.line("linksnap: couldn't measure {e}")
    none
  }

  Outcome { dropped, kept: plan.kept, left: contents.finished.size - plan.going.size, freed }
}

type Run { eraser: Eraser = Eraser.new(), outcome: Outcome }

pub fn carry_out(path: Path, request: Request) -> Outcome {
  claim never uses files except [files.read, Existing.open_alone, Run.drop, Run.erase]

  // The plan is made once other runs are locked out, and only what's in it is renamed.
  claim before Existing.contents(_) { Existing.open_alone returned _ }
  claim before Run.drop(_, _, snapshot) {
    any plan_for(_, _, _) returned plan { plan.going.has(snapshot) }
  }

  // So a request that's refused deletes nothing.
  claim before Run.erase(_, _, _, _) { plan_for returned _ }

  store = Existing.open_alone(path)
  contents = store.contents()
  plan = plan_for(store, contents, request)

  // These go first, since one may have the name that another snapshot is about to need.
  var run = Run { outcome: Outcome { kept: plan.kept, left: contents.finished.size } }
  for name in contents.dropping { run.erase(store.top, name, listed_as: name) }
  run.drop_all(store.top, plan.going)
  Outcome { ..run.outcome, freed: run.eraser.freed }
}

// A longer name may need room that a full disk doesn't have, until another snapshot has gone.
fn Run.drop_all(edit self, top: io.Folder, going: [Snapshot]) {
  var put_off = List<Snapshot>()
  for snapshot in going {
    @drop(top, snapshot) catch e {
      if e.reason is :full { put_off.push(snapshot) } else { @give_up(e) }
    }
  }

  for snapshot in put_off {
    @drop(top, snapshot) catch e { @give_up(e) }
  }
}

// Fails only if the snapshot can't be renamed.
fn Run.drop(edit self, top: io.Folder, snapshot: Snapshot) {
  claim before io.Folder.rename_new(_, from, to, _, into) {
    snapshot.is_named(from) and to == "{from}.dropping" and into is none
  }

  claim before Eraser.erase(_, _, name) { io.Folder.rename_new(_, _, name) returned _ }

  // `erase` syncs the new name before it deletes anything.
  top.rename_new(snapshot.name(), snapshot.dropping_name(), durable: false)
  @outcome.left -= 1
  @erase(top, snapshot.dropping_name(), listed_as: snapshot.name())
}

fn Run.give_up(edit self, failure: io.Error) {
  eraser.report(failure)
  @outcome.has_failed = true
}

fn Run.erase(edit self, top: io.Folder, name: Str, listed_as: Str) {
  // allow(slow-guard): it checks one short name for each snapshot, and keeps others from being erased.
  if @eraser.erase(top, name) {
    @outcome.dropped.push(listed_as)
  } else {
    @outcome.has_failed = true
  }
}

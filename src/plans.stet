// Decides which of a store's finished snapshots go.
import ./names { Snapshot }

// What a store has, each in order of name.
pub data Contents { finished: List<Snapshot>, dropping: List<Text> }

pub type Refusal = not_a_snapshot(Text) | last_complete

Refusal is Shown {
  fn text(self) -> LogLine {
    match self {
      :not_a_snapshot(name) => "{name} isn't a finished or dropping snapshot in this store"
      :last_complete => "that would leave no complete snapshot"
    }
  }
}

// Returns the finished snapshots that have these names.
pub fn to_drop(contents: Contents, asked: [Text]) -> List<Snapshot> {
  known = Set.of(contents.finished.map(snapshot => snapshot.name()) + contents.dropping)
  for name in asked {
    if not known.has(name) { fail Refusal.not_a_snapshot(name) }
  }

  complete = contents.finished.filter(snapshot => snapshot.state is :complete)
  if not complete.is_empty() and complete.all(snapshot => asked.has(snapshot.name())) {
    fail Refusal.last_complete
  }

  contents.finished.filter(snapshot => asked.has(snapshot.name()))
}

// Decides which of a store's finished snapshots go.
import ./names { Snapshot }
import ./retention { Rule, Rules }

// What a store has, each in order of name.
pub data Contents { finished: List<Snapshot>, dropping: List<Text> }

pub type Request = prune(Rules) | drop(names: List<Text>)

// If no rule keeps it, it only stays because the next `make` shares with it.
pub data Kept { snapshot: Snapshot, rules: List<Rule> }

// Only `prune` says why the others are `kept`.
pub data Plan { going: List<Snapshot> = [], kept: List<Kept> = [] }

pub type Refusal = not_a_snapshot(Text) | last_complete

Refusal is Shown {
  fn text(self) -> LogLine {
    match self {
      :not_a_snapshot(name) => "{name} isn't a finished or dropping snapshot in this store"
      :last_complete => "that would leave no complete snapshot"
    }
  }
}

// Returns the finished snapshots that have these names.
pub fn to_drop(contents: Contents, asked: [Text]) -> List<Snapshot> {
  known = Set.of(contents.finished.map(snapshot => snapshot.name()) + contents.dropping)
  for name in asked {
    if not known.has(name) { fail Refusal.not_a_snapshot(name) }
  }

  complete = contents.finished.filter(snapshot => snapshot.state is :complete)
  if not complete.is_empty() and complete.all(snapshot => asked.has(snapshot.name())) {
    fail Refusal.last_complete
  }

  contents.finished.filter(snapshot => asked.has(snapshot.name()))
}

// `base` is the snapshot that the next `make` would share with.
pub fn to_prune(finished: [Snapshot], rules: Rules, base: Snapshot?) -> Plan {
  reasons = rules.reasons_for(finished)
  var plan = Plan {}
  for at, snapshot in finished {
    if reasons[at].is_empty() and base != snapshot {
      plan.going.push(snapshot)
    } else {
      plan.kept.push(Kept { snapshot, rules: reasons[at] })
    }
  }

  plan
}

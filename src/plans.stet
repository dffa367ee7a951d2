// Decides which of a store's finished snapshots go.
import ./names { Snapshot }
import ./retention { Rule, Rules }

// What a store has, each in order of name.
pub data Contents { finished: List<Snapshot>, dropping: List<Text> }

pub type Request = prune(Rules) | drop(names: List<Text>)

// If no rule keeps it, it only stays because the next `make` shares with it.
pub data Kept { snapshot: Snapshot, rules: List<Rule> }

// Only `prune` says why the others are `kept`.
pub data Plan { going: List<Snapshot> = [], kept: List<Kept> = [] }

pub type Refusal = not_a_snapshot(Text) | last_complete

Refusal is Shown {
  fn text(self) -> LogLine {
    match self {
      :not_a_snapshot(name) => "{name} isn't a finished or dropping snapshot in this store"
      :last_complete => "that would leave no complete snapshot"
    }
  }
}

// Returns the finished snapshots that have these names.
pub fn to_drop(contents: Contents, asked: [Text]) -> List<Snapshot> {
  claim if succeeds {
    result == contents.finished.filter(snapshot => asked.has(snapshot.name()))
  }

  claim if succeeds {
    every name in asked {
      contents.dropping.has(name) or any snapshot in contents.finished { snapshot.is_named(name) }
    }
  }

  // A store that has a complete snapshot is never left without one.
  claim if succeeds and contents.finished.any(snapshot => snapshot.state is :complete) {
    any snapshot in contents.finished { snapshot.state is :complete and not result.has(snapshot) }
  }

  known = Set.of(contents.finished.map(snapshot => snapshot.name()) + contents.dropping)
  for name in asked {
    if not known.has(name) { fail Refusal.not_a_snapshot(name) }
  }

  complete = contents.finished.filter(snapshot => snapshot.state is :complete)
  if not complete.is_empty() and complete.all(snapshot => asked.has(snapshot.name())) {
    fail Refusal.last_complete
  }

  contents.finished.filter(snapshot => asked.has(snapshot.name()))
}

// `base` is the snapshot that the next `make` would share with.
pub fn to_prune(finished: [Snapshot], rules: Rules, base: Snapshot?) -> Plan {
  claim result.going.size + result.kept.size == finished.size
  claim every snapshot in result.going {
    base != snapshot and any at in 0..finished.size {
      finished[at] == snapshot and rules.reasons_for(finished)[at].is_empty()
    }
  }

  claim every kept in result.kept { not kept.rules.is_empty() or base == kept.snapshot }

  // Whatever the rules, the newest complete snapshot stays.
  claim if rules.keeps_any() {
    every at in 0..finished.size {
      if retention.is_newest_complete(finished, at) { not result.going.has(finished[at]) }
    }
  }

  reasons = rules.reasons_for(finished)
  var plan = Plan {}
  for at, snapshot in finished {
    if reasons[at].is_empty() and base != snapshot {
      plan.going.push(snapshot)
    } else {
      plan.kept.push(Kept { snapshot, rules: reasons[at] })
    }
  }

  plan
}

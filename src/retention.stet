// Decides which snapshots the rules of `prune` keep. It goes by their names, and never by the
// clock.
import ./names { Snapshot }

// In the order in which they're printed.
pub type Rule = last | daily | weekly | monthly

pub type Count = Int where it >= 1, "has to be 1 or more"

pub data Rules {
  last: Count? = none,
  daily: Count? = none,
  weekly: Count? = none,
  monthly: Count? = none,
}

pub fn Rules.keeps_any(self) -> Bool { (@last else @daily else @weekly else @monthly) is not none }

// How many snapshots a rule keeps at most.
pub fn Rules.count_for(self, rule: Rule) -> Int {
  given = match rule {
    :last => @last
    :daily => @daily
    :weekly => @weekly
    :monthly => @monthly
  }

  given else 0
}

// Names the period that a snapshot is in. For `last`, each is in one of its own.
fn period_of(rule: Rule, snapshot: Snapshot) -> Text {
  match rule {
    :last => snapshot.name()
    :daily => "{snapshot.day()}"
    :weekly => "{snapshot.day().monday()}"
    :monthly => "{snapshot.day().with_day(1)}"
  }
}

spec fn is_newest_in_period(periods: [Text], at: Int) -> Bool {
  0 <= at < periods.size and not periods[at + 1..].has(periods[at])
}

// How many periods have their newest snapshot at `from` or later.
spec fn periods_from(periods: [Text], from: Int) -> Int {
  claim result >= 0

  if from < 0 or from >= periods.size { return 0 }
  periods_from(periods, from + 1) + if is_newest_in_period(periods, from) { 1 } else { 0 }
}

// `periods` has each snapshot's, from oldest to newest. Returns the position of the newest snapshot
// in each of the `count` latest periods.
fn newest_in_each(periods: [Text], count: Int) -> Set<Int> {
  claim every at: Int {
    result.has(at) == (is_newest_in_period(periods, at) and periods_from(periods, at + 1) < count)
  }

  var kept = Set<Int>(), seen = Set<Text>()
  for at, period in reverse periods {
    invariant seen.size == periods_from(periods, at)
    invariant every other: Text { seen.has(other) == periods[at..].has(other) }
    invariant every done: Int {
      kept.has(done)
        == (done >= at
          and is_newest_in_period(periods, done)
          and periods_from(periods, done + 1) < count)
    }

    if not seen.has(period) and seen.size < count { kept.add(at) }
    seen.add(period)
  }

  kept
}

fn kept_among(snapshots: [Snapshot], rule: Rule, count: Int) -> Set<Snapshot> {
  claim if count >= 1 and snapshots.last() is some(newest) { result.has(newest) }

  periods = snapshots.map(snapshot => period_of(rule, snapshot))
  Set.of(newest_in_each(periods, count).map(at => snapshots[at]))
}

pub spec fn is_newest_complete(snapshots: [Snapshot], at: Int) -> Bool {
  0 <= at < snapshots.size
    and snapshots[at].state is :complete
    and every later in at + 1..snapshots.size { snapshots[later].state is not :complete }
}

// Returns the rules that keep each of these snapshots, which are in order of name.
pub fn Rules.reasons_for(self, snapshots: [Snapshot]) -> List<List<Rule>> {
  claim result.size == snapshots.size

  // Whatever the rules, the newest complete snapshot has a reason to stay.
  claim if @keeps_any() {
    every at in 0..snapshots.size {
      if is_newest_complete(snapshots, at) { not result[at].is_empty() }
    }
  }

  // The complete ones are counted by themselves too, so that a partial one displaces none of them.
  complete = snapshots.filter(snapshot => snapshot.state is :complete)
  kept = Rule.all.map(rule => {
    count = @count_for(rule)
    kept_among(complete, rule, count).union(kept_among(snapshots, rule, count))
  })

  snapshots.map(snapshot => Rule.all.filter(rule => kept[Int(rule)].has(snapshot)))
}

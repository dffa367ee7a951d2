// Decides which snapshots the rules of `prune` keep. It goes by their names, and never by the
// clock.
import ./names { Snapshot }

// In the order in which they're printed.
pub type Rule = last | daily | weekly | monthly

pub type Count = Int where it >= 1, "has to be 1 or more"

pub data Rules {
  last: Count? = none,
  daily: Count? = none,
  weekly: Count? = none,
  monthly: Count? = none,
}

// How many snapshots a rule keeps at most.
pub fn Rules.count_for(self, rule: Rule) -> Int {
  given = match rule {
    :last => @last
    :daily => @daily
    :weekly => @weekly
    :monthly => @monthly
  }

  given else 0
}

// Names the period that a snapshot is in. For `last`, each is in one of its own.
fn period_of(rule: Rule, snapshot: Snapshot) -> Text {
  match rule {
    :last => snapshot.name()
    :daily => "{snapshot.day()}"
    :weekly => "{snapshot.day().monday()}"
    :monthly => "{snapshot.day().with_day(1)}"
  }
}

// `periods` has each snapshot's, from oldest to newest. Returns the position of the newest snapshot
// in each of the `count` latest periods.
fn newest_in_each(periods: [Text], count: Int) -> Set<Int> {
  var kept = Set<Int>(), seen = Set<Text>()
  for at, period in reverse periods {
    if not seen.has(period) and seen.size < count { kept.add(at) }
    seen.add(period)
  }

  kept
}

fn kept_among(snapshots: [Snapshot], rule: Rule, count: Int) -> Set<Snapshot> {
  periods = snapshots.map(snapshot => period_of(rule, snapshot))
  Set.of(newest_in_each(periods, count).map(at => snapshots[at]))
}

// Returns the rules that keep each of these snapshots, which are in order of name.
pub fn Rules.reasons_for(self, snapshots: [Snapshot]) -> List<List<Rule>> {
  // The complete ones are counted by themselves too, so that a partial one displaces none of them.
  complete = snapshots.filter(snapshot => snapshot.state is :complete)
  kept = Rule.all.map(rule => {
    count = @count_for(rule)
    kept_among(complete, rule, count).union(kept_among(snapshots, rule, count))
  })

  snapshots.map(snapshot => Rule.all.filter(rule => kept[Int(rule)].has(snapshot)))
}

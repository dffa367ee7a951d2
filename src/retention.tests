// Checks the rules against a plain model. That follows README.md's account of `prune`, and works
// from moments where the code works from names.
import time
import ./names { State }

// These are twelve hours apart, and cross the ends of weeks, months and a year.
type Tick = Int where 0 <= it < 160
type Small = Int where 1 <= it <= 5

data Made { seconds: Int, state: State }

const a_monday = 1_795_996_800  // 2026-11-30, at midnight
const day = 86_400

fn model_period(rule: Rule, made: Made) -> Int {
  date = time.date(Moment.from_seconds(made.seconds))
  match rule {
    :last => made.seconds * 2 + Int(made.state)
    :daily => made.seconds / day
    :weekly => (made.seconds - a_monday).floor_div(7 * day)
    :monthly => date.year * 12 + date.month
  }
}

fn model_keeps(rule: Rule, count: Int?, among: [Made], made: Made) -> Bool {
  periods = Set.of(among.map(other => model_period(rule, other))).keys().sorted()
  periods.last_items(count else 0).any(period => {
    within = among.filter(other => model_period(rule, other) == period)
    within.max_by(other => (other.seconds, Int(other.state))) == made
  })
}

test "the rules of prune keep what a plain model does" (
  drawn: List<(Tick, Bool, State)>,
  counts: [Small?; 4],
) {
  all = Set.of(drawn.map(((tick, is_just_before, state)) => {
    Made { seconds: a_monday + tick * day / 2 - if is_just_before { 1 } else { 0 }, state }
  }))
    .keys()
    .sorted_by(made => (made.seconds, Int(made.state)))

  complete = all.filter(made => made.state is :complete)
  wanted = all.map(made => Rule.all.filter(rule => {
    count = counts[Int(rule)]
    model_keeps(rule, count, complete, made) or model_keeps(rule, count, all, made)
  }))

  rules = Rules { last: counts[0], daily: counts[1], weekly: counts[2], monthly: counts[3] }
  snapshots = all.map(made => {
    Snapshot { date: names.date_of(Moment.from_seconds(made.seconds)), state: made.state }
  })

  expect rules.reasons_for(snapshots) == wanted
}

test "the same month of another year is another month, however far off" {
  snapshots = ["0000-01-01", "0000-01-03", "2026-01-05", "2027-01-05", "9999-12-31"].map(
    date => Snapshot { date: "{date}T000000Z", state: :complete }
  )
  many = Int.max_value()
  expect Rules { weekly: many, monthly: many }.reasons_for(snapshots).map(rules => rules.size)
    == [1, 2, 2, 2, 2]
}

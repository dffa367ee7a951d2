// The names of snapshots. A snapshot's name is all that says whether it's finished, so one rename
// takes it from unfinished to finished, and another from finished to dropping.
import time

// Where a snapshot is built, beside the finished ones.
pub const unfinished = ".linksnap-unfinished"

pub table State | suffix: Str {
  complete      | ""
  partial       | ".partial"
}

// A finished snapshot. `date` is like 2027-01-06T093000Z, so dates sort in order of time.
pub data Snapshot { date: Text, state: State }

pub spec fn Snapshot.is_named(self, name: Str) -> Bool {
  if @state is :partial { name == "{@date}.partial" } else { name == @date }
}

pub fn Snapshot.name(self) -> Text {
  claim @is_named(result)

  "{@date}{@state.suffix}"
}

pub fn Snapshot.day(self) -> time.Date {
  time.Date.parse(@date.cut('T').0) else panic("a snapshot's name begins with its day")
}

// Returns the time in UTC, to the second. It has no colons, which scp and Windows shares dislike.
pub fn date_of(moment: Moment) -> Text {
  clock = time.time_of_day(moment)
  digits = [clock.hour, clock.minute, clock.second].map(part => part.zero_pad(2))
  "{time.date(moment)}T{digits.join("")}Z"
}

fn is_date(text: Str) -> Bool {
  claim if result { text.ends_with("Z") }

  (day, some(rest)) = text.cut('T') else return false
  digits = rest.strip_suffix("Z") else return false
  clock = digits.parse_digits(10) else return false
  time.Date.parse(day) is not none
    and digits.size == 6
    and time.TimeOfDay.of(clock / 10_000, clock / 100 % 100, clock % 100) is not none
}

// Returns none for a name that isn't a finished snapshot's.
pub fn parse(name: Str) -> Snapshot? {
  claim if result is some(snapshot) { snapshot.date.ends_with("Z") and snapshot.is_named(name) }

  for state in State.all {
    if name.strip_suffix(state.suffix) is some(date) and is_date(date) {
      return Snapshot { date, state }
    }
  }

  none
}

const dropping_suffix = ".dropping"

// The name that a snapshot has while it's being deleted.
pub fn Snapshot.dropping_name(self) -> Text { "{@name()}{dropping_suffix}" }

pub fn is_dropping(name: Str) -> Bool {
  claim if result { name.ends_with(".dropping") }

  name.strip_suffix(dropping_suffix) is some(former) and parse(former) is not none
}

expect date_of(Moment.from_ms(1_799_215_253_999)) == "2027-01-06T060053Z"
expect parse(unfinished) is none

test "other names aren't snapshots" {
  name = each("", "notes", "2027-01-06", "2027-02-30T000000Z", "2027-01-06T250000Z")
  expect parse(name) is none
  expect parse("2027-01-06T060053Z.old") is none
}

test "a name gives its snapshot back" (seconds: u32, state: State) {
  snapshot = Snapshot { date: date_of(Moment.from_seconds(seconds)), state }
  expect parse(snapshot.name()) == snapshot
}

test "only a finished snapshot's name makes a dropping one's" (seconds: u32, state: State) {
  snapshot = Snapshot { date: date_of(Moment.from_seconds(seconds)), state }
  dropping = snapshot.dropping_name()
  expect is_dropping(dropping) and parse(dropping) is none and not is_dropping(snapshot.name())
  for other in ["", "notes", unfinished, dropping, "{snapshot.date}-release"] {
    expect not is_dropping("{other}.dropping")
  }
}

test "dates sort in order of time" (first: u32, second: u32) {
  expect (date_of(Moment.from_seconds(first)) < date_of(Moment.from_seconds(second)))
    == (first < second)
}

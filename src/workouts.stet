// A workout is a series of hard and easy intervals, each written as in `hard:3m@110`.
import time
import ./rejection { Rejection }
import ./units { Seconds }

pub const max_intervals = 200

pub type Kind = hard | easy

// A share of the rider's fitness setting.
pub type Percent = Int where 0 <= it <= 500

// Anything under five seconds couldn't be told from a wobble in the readings.
pub data Interval { kind: Kind, seconds: Seconds, percent: Percent } where seconds >= 5

pub data Workout { intervals: List<Interval> } where 1 <= intervals.size <= max_intervals

pub fn Interval.text(self) -> Text {
  minutes = if @seconds >= 60 { "{@seconds / 60}m" } else { "" }
  seconds = if @seconds % 60 > 0 { "{@seconds % 60}s" } else { "" }
  "{@kind.name}:{minutes}{seconds}@{@percent}"
}

pub fn Workout.text(self) -> Text { @intervals.map(interval => interval.text()).join(" ") }

fn parse_interval(word: Str) -> Interval? {
  (kind_name, rest) = word.cut(':')
  (length, target) = (try rest).cut('@')
  kind = try Kind.from_name(kind_name)
  duration = try time.parse_duration(length)
  seconds = try Seconds.of(duration.seconds())
  percent = try Percent.of(try (try target).parse_digits(10))
  if seconds < 5 or duration != Duration.from_seconds(seconds) { return none }

  // A target of 0 means that the rider may stop pedaling, which only makes sense for a rest.
  if kind is :hard and percent == 0 { return none }
  Interval { kind, seconds, percent }
}

pub fn parse(words: [Str]) -> Workout {
  if words.is_empty() or words.size > max_intervals { fail Rejection.bad }
  intervals = words.map(word => parse_interval(word) else fail Rejection.bad)
  if intervals.sum(interval => interval.seconds) > units.max_ride_seconds { fail Rejection.bad }
  Workout { intervals }
}

expect parse(["easy:600s@55", "hard:1m30s@110", "easy:10s@0"]).text()
  == "easy:10m@55 hard:1m30s@110 easy:10s@0"

test "an interval that's malformed or out of range is rejected" {
  word = each(
    "hard",
    "hard:3m",
    "medium:3m@80",
    "hard:180@110",
    "hard:4s@110",
    "hard:5.5s@110",
    "hard:-3m@110",
    "hard:3m@0",
    "hard:3m@501",
    "easy:9h@50",
  )
  expect parse([word]) fails Rejection.bad
}

test "a workout has to fit in a ride" {
  expect parse([]) fails Rejection.bad
  expect parse(["easy:4h@50", "easy:4h@50"]).intervals.size == 2
  expect parse(["easy:4h@50", "easy:4h1s@50"]) fails Rejection.bad
  expect parse(List<Str>.filled(200, "hard:5s@200")).intervals.size == 200
  expect parse(List<Str>.filled(201, "hard:5s@200")) fails Rejection.bad
}

test "an interval's text reads back the same" (interval: Interval) {
  is_allowed = interval.kind is :easy or interval.percent > 0
  expect parse_interval(interval.text()) == if is_allowed { interval } else { none }
}

// Tests what a review makes of a ride with gaps in its readings.
import random
import ./fade
import ./fitness { Setting }
import ./plans { five_efforts, over_unders, six_times, sprints, three, workout_of }
import ./review { Review }
import ./rides { Recording }
import ./riding {
  any_plan, lose_some, pause_some, random_plan, random_sets, review_of, ride, ride_at_leisure,
  ride_exactly, starts_of, today, with_gaps,
}
import ./summaries { marks, outcomes, summary }
import ./verdicts { Finding }
import ./workouts { Workout }

// ## The benefit of the doubt

test "an interval in a gap is unknown, whether it's an effort or a rest" {
  expect outcomes(three, "5m@110 3m@220 2m@100 3m@? 2m@100 3m@220 5m@100") == "+++?+++"
  expect outcomes(three, "5m@110 3m@220 2m@? 3m@220 2m@100 3m@220 5m@100") == "++?++++"
  expect outcomes(three, "9m@? 1m@100 3m@220 2m@100 1m@220 7m@?") == "???++??"
  expect outcomes(three, "23m@?") == "???????"
}

test "a gap only casts doubt where it could matter" {
  expect outcomes(three, "2m@110 1m@? 2m@110 3m@220 2m@100 1m@220 2m@100") == "?++<+--"
  expect outcomes(three, "5m@110 1m@220 10s@? 110s@220 2m@100 1m@220 10s@? 7m@100") == "+++<+-+"
}

test "a rest isn't called shortened when a gap may have hidden the effort that ended it" {
  plan = "easy:4m@55 {"hard:10s@150 easy:2m@40 ".repeat(4)}"
  readings = ride("4m@110 10s@300 26s@80 13s@? 2s@80 18s@? 14s@80 206s@?")
  expect marks(review_of(plan, readings, has_ended: false)) == "++???????"
}

test "an effort isn't called shortened when a gap in it may have been a rest" {
  plan = "easy:4m@55 {"hard:110s@160 easy:10s@55 ".repeat(4)}"
  readings = ride("4m@110 1m@320 19s@? 27s@320")
  expect not marks(review_of(plan, readings, has_ended: false)).contains("<")
}

test "a glimpse of an effort before a gap doesn't show that earlier ones were skipped" {
  plan = "{"hard:50s@150 easy:10s@40 ".repeat(2)}{"hard:100s@160 easy:80s@40 ".repeat(4)}"
  readings = ride("50s@300 10s@80 5s@300 235s@? 22s@320")
  expect marks(review_of(plan, readings, has_ended: false)) == "++??????????"
}

test "a rider who may have done it all isn't blamed for their timing" {
  // A long warm-up looks like a skipped effort, and the rest of the ride was never heard.
  expect outcomes(three, "4m@110 3s@? 6m@110 3m@220 2m@100", has_ended: false) == "+++????"

  // The alignment drops the few seconds of a rest that come before a long pause.
  plan = "hard:1m@150 easy:1m@50 hard:1m@150 easy:2m@50"
  expect outcomes(plan, "1m@300 7s@100 2m@0 53s@100 1m@300 1m@100 1m@?") == "+?+?"
}

test "whatever is lost, a rider who did it all isn't said to have skipped or shortened anything" (
  seed: u64,
) {
  var rng = random.new(seed)
  plan = random_sets(edit rng, 1 + rng.below(2), fewest: 1).join(" ")
  whole = ride_exactly(plan).flat_map(part => part)
  expect review_of(plan, whole).findings.all(finding => finding.outcome is :completed)

  gaps = rng.below(30)
  var readings = with_gaps(edit rng, whole, gaps)
  has_ended = rng.below(2) == 0
  if not has_ended { readings.truncate(rng.below(readings.size + 1)) }
  for finding in review_of(plan, readings, has_ended).findings {
    expect finding.outcome is :completed | :unknown
  }
}

test "whatever is lost, a rider who did it all in their own time isn't blamed or said to fade" (
  seed: u64,
) {
  var rng = random.new(seed)
  plan = random_plan(edit rng, 1 + rng.below(2))
  parts = ride_at_leisure(edit rng, plan)
  var whole = pause_some(edit rng, parts).flat_map(part => part)

  // If the ride's end is lost too, it stays open.
  has_ended = rng.below(4) > 0
  if not has_ended { whole.truncate(1 + rng.below(whole.size)) }
  readings = lose_some(edit rng, whole)
  found = review_of(plan, readings, has_ended)
  expect fade.find(found) is not :began(fade.Onset { is_certain: true, .. })
  for Finding { target, span, outcome, .. } in found.findings {
    expect outcome is :completed | :unknown
    heard = if span is some(place) {
      readings[place.from..place.to].count(reading => reading is not none)
    } else {
      0
    }

    expect outcome is :unknown or heard >= target.seconds_to_complete()
  }
}

// ## Efforts that a gap hides

test "a hidden effort is unknown, even if the rider cools down for longer" {
  expect summary(three, "5m@110 3m@220 2m@100 5m@? 3m@220 10m@100")
    == "+++??++ 5:00-8:00 - 15:00-18:00 fade none"
  expect summary(sprints, "10m@110 30s@260 90s@? 30s@260 30s@100 30s@260 6m@100")
    == "++???++++ 10:00-10:30 - 12:00-12:30 13:00-13:30 fade none"
}

test "a hidden effort is unknown, even if the rider warms up for longer" {
  expect summary(sprints, "11m@110 30s@260 90s@? 30s@260 30s@100 30s@260 5m@100")
    == "++???++++ 11:00-11:30 - 13:00-13:30 14:00-14:30 fade none"
}

test "a short gap can hide a sprint" {
  plan = "easy:10m@55 {"hard:15s@200 easy:165s@50 ".repeat(2)}hard:15s@200 easy:5m@50"
  expect summary(plan, "10m@110 15s@400 160s@100 30s@? 155s@100 15s@400 8m@100")
    == "+++?+++ 10:00-10:15 - 16:00-16:15 fade none"
}

test "a hidden effort is unknown, even if another really was short" {
  expect summary(three, "5m@110 90s@220 2m@100 5m@? 3m@220 10m@100")
    == "+<+??++ 5:00-6:30 - 13:30-16:30 fade none"
}

test "a gap that's too short, or comes too late, doesn't hide an effort" {
  expect summary(three, "5m@110 3m@220 1m@100 10s@? 50s@100 3m@220 10m@100")
    == "+++++-+ 5:00-8:00 10:00-13:00 - fade began interval=6"

  plan = "easy:5m@55 hard:1m@150 easy:2m@50 hard:10m@95 easy:5m@50"
  expect summary(plan, "8m@110 10m@190 1m@100 2m@? 2m@100") == "+-++? - 8:00-18:00 fade none"
}

test "a gap hides an effort if it's long enough to complete it, however far from its time" {
  expect summary(three, "1m@110 162s@? 20m@110 3m@220 2m@100 3m@220 10m@100")
    == "??+++++ - 23:42-26:42 28:42-31:42 fade none"
  expect summary(three, "1m@110 161s@? 20m@110 3m@220 2m@100 3m@220 10m@100")
    == "+++++-+ 23:41-26:41 28:41-31:41 - fade began interval=6"
}

test "a gap hides as many efforts as it has room for" {
  expect summary(three, "5m@110 324s@? 4m@100 3m@220 10m@100")
    == "+???+++ - - 14:24-17:24 fade none"
  expect summary(three, "5m@110 323s@? 4m@100 3m@220 10m@100")
    == "+?+++-+ - 14:23-17:23 - fade began interval=6"
}

test "a glimpse of an effort doesn't stop a gap from hiding the rest of it" {
  expect summary(three, "5m@110 90s@220 2m@100 100s@? 10s@220 190s@? 3m@220 10m@100")
    == "+<+??++ 5:00-6:30 10:10-10:20 13:30-16:30 fade none"
}

test "only like efforts take later numbers" {
  (last, expected) = each(
    ("3m@112", "??+++ - 10:00-13:00 fade none"),
    ("3m@130", "+++-+ 10:00-13:00 - fade began interval=4"),
    ("5m@110", "+++-+ 10:00-13:00 - fade began interval=4"),
    ("1m@110", "+++-+ 10:00-13:00 - fade began interval=4"),
  )
  plan = "easy:5m@55 hard:3m@110 easy:2m@50 hard:{last} easy:5m@50"
  expect summary(plan, "1m@110 3m@? 6m@110 3m@220 10m@100") == expected
}

test "an effort doesn't move to an interval that's too short for it, even if stopping counts" {
  intervals = [6, 5].map(seconds => workouts.Interval { kind: :hard, seconds, percent: 0 })
  recording = Recording { readings: ride("3s@? 1s@1 5s@0"), has_ended: true }
  found =
    review.review(Workout { intervals }, [Setting { day: today, threshold: 200 }], today, recording)
  expect found.findings.map(finding => finding.tally.ridden) == [6, 0]
}

test "in an open ride, an effort that's still to come isn't put in a gap" {
  expect summary(three, "1m@110 3m@? 6m@110 3m@220 2m@100", has_ended: false)
    == "+++???? 10:00-13:00 - - fade unknown"
  expect summary(sprints, "11m@110 30s@260 85s@? 5s@100 30s@260 30s@100 30s@260", has_ended: false)
    == "++?+++??? 11:00-11:30 13:00-13:30 14:00-14:30 - fade unknown"

  // With no rest seen, the first effort may have run on through the gap.
  expect summary(sprints, "11m@110 30s@260 90s@? 30s@260 30s@100 30s@260", has_ended: false)
    == "++++????? 11:00-11:30 14:00-14:30 - - fade unknown"
}

test "in an open ride, a gap still hides an effort that can't be still to come" {
  plan = "easy:5m@55 hard:1m@150 easy:2m@50 hard:10m@95 easy:5m@50"
  expect summary(plan, "5m@110 1m@? 2m@100 10m@190 1m@100", has_ended: false)
    == "+?++? - 8:00-18:00 fade none"
}

test "a gap that's inside a short effort can still hide the next one" {
  expect summary(
    "easy:4m@55 hard:1m@105 hard:30s@90 easy:4m@50",
    "4m@110 17s@210 30s@? 1s@180 4m@100",
  ) == "+<?+ 4:00-4:48 - fade possible interval=2 at=4:48"
  expect summary("hard:45s@130 hard:8s@85 hard:20s@140", "9s@260 1s@170 10s@? 17s@280")
    == "<?? 0:00-0:37 - - fade possible interval=1 at=0:37"
}

test "the efforts around a gap keep their true numbers, even if one of them was short" (seed: u64) {
  var rng = random.new(seed)
  plan = random_plan(edit rng, 1)
  var parts = ride_at_leisure(edit rng, plan)

  // The hard intervals are the odd ones. The gap covers one, and parts of the rests beside it.
  (hidden, short) = (1 + 2 * rng.below(parts.size / 2), 1 + 2 * rng.below(parts.size / 2))
  if short != hidden {
    parts[short].truncate(parts[short].size * (5 + rng.below(6)) / 10)
  }

  starts = starts_of(parts)
  from = starts[hidden] - rng.below(parts[hidden - 1].size + 1)
  to = starts[hidden + 1] + rng.below(parts[hidden + 1].size + 1)
  var readings = parts.flat_map(part => part)
  for second in from..to { readings[second] = none }

  findings = review_of(plan, readings).findings
  expect findings[hidden].outcome is :unknown and findings[hidden].span is none
  for at in 1..parts.size by 2 {
    if at == hidden { continue }

    // If the cool-down is lost, a short effort may be left as extra riding.
    if at == short and findings[at].span is none and findings[at].outcome is :unknown { continue }
    middle = (starts[at] + starts[at + 1]) / 2
    expect findings[at].span is some(span) and span.from <= middle < span.to
  }
}

// ## Short efforts that a gap doesn't hide

fn blamed_efforts(found: Review) -> Size {
  found.findings.count(
    finding => finding.target.interval.kind is :hard and finding.outcome is :shortened | :skipped
  )
}

test "a gap elsewhere doesn't excuse an effort that was seen to be short" {
  expect outcomes(three, "5m@110 90s@220 2m@100 3m@220 2m@100 3m@220 2m@100 5m@? 5m@100")
    == "+<+++++"
}

test "a reading lost in the warm-up doesn't hide a short effort" {
  script = "1m@110 1s@? 239s@110 {five_efforts} 1m@180 5m@100"
  expect summary(over_unders, script) == "++++++<+ {six_times} fade began interval=7 at=16:00"
}

test "nor does it hide the first effort, one that was barely begun, or one in an open ride" {
  warm_up = "1m@110 5s@? 235s@110"
  expect outcomes(over_unders, "{warm_up} 1m@210 2m@180 2m@210 2m@180 2m@210 2m@180 5m@100")
    == "+<++++++"
  expect outcomes(over_unders, "{warm_up} {five_efforts} 1m@180 5m@100", has_ended: false)
    == "++++++<+"

  plan = "easy:5m@55 {"hard:2m@105 hard:2m@90 ".repeat(6)}easy:5m@50"
  script = "{warm_up} {"2m@210 2m@180 ".repeat(5)}2m@210 5m@100"
  expect outcomes(plan, script) == "++++++++++++-+"
}

test "a gap beyond the efforts on either side doesn't hide a short one" {
  expect outcomes(three, "5m@110 1m@? 1m@220 2m@0 1m@220 2m@100 3m@220 5m@100") == "+<?<+++"
}

test "a gap that could be the rest of a short effort leaves it unknown" {
  expect summary(over_unders, "5m@110 {five_efforts} 1m@180 1m@? 5m@100")
    == "++++++?+ {six_times} fade unknown"
}

test "an effort that's cut short is the only one at fault, even with a few readings lost" (
  seed: u64,
) {
  var rng = random.new(seed)
  plan = random_plan(edit rng, 1)
  var parts = ride_at_leisure(edit rng, plan)

  // The hard intervals are the odd ones.
  short = 1 + 2 * rng.below(parts.size / 2)
  parts[short].truncate(parts[short].size * (40 + rng.below(10)) / 100)
  var readings = parts.flat_map(part => part)
  for _ in 0..rng.below(3) { readings[rng.below(200)] = none }

  for at, finding in review_of(plan, readings).findings {
    expect finding.outcome == if at == short { :shortened } else { :completed }
  }
}

test "a few readings lost in the warm-up never hide a short effort, or its fade" (seed: u64) {
  var rng = random.new(seed)
  plan = any_plan(edit rng)
  var parts = ride_at_leisure(edit rng, plan)
  intervals = workout_of(plan).intervals
  hard = List.filled_by(parts.size, at => at).filter(at => intervals[at].kind is :hard)
  short = hard[rng.below(hard.size)]
  parts[short].truncate(parts[short].size * rng.below(8) / 10)

  var whole = parts.flat_map(part => part)
  has_ended = rng.below(3) > 0
  if not has_ended {
    whole.truncate(whole.size - rng.below(whole.size - starts_of(parts)[short]))
  }

  heard = review_of(plan, whole, has_ended)

  // Three readings could be an attempt at a sprint, so more are only lost if every effort was seen.
  is_all_seen = hard.all(at => heard.findings[at].span is not none)
  var readings = copy whole
  for _ in 0..=rng.below(if is_all_seen { 10 } else { 2 }) { readings[rng.below(200)] = none }

  found = review_of(plan, readings, has_ended)

  // If the effort was under an attempt, a lost reading can make it one, or break a tie over which
  // of several like efforts was skipped.
  if parts[short].size < heard.findings[short].target.seconds_to_attempt() {
    expect blamed_efforts(found) >= blamed_efforts(heard)
    return
  }

  for at in hard {
    expect found.findings[at].outcome == heard.findings[at].outcome
  }

  expect fade.find(found) == fade.find(heard)
}

// ## Efforts back to back

test "of two efforts back to back, the first isn't blamed if a gap leaves room for both" {
  (efforts, expected) = each(
    // All of the first was heard, and lost readings could complete the second.
    ("3m@210 2m@200 3m@?", "+???"),
    ("3m@210 2m@200 150s@?", "+???"),
    ("1m@210 10s@100 2m@210 2m@200 3m@?", "+???"),

    // There's no room for both.
    ("3m@210 2m@200 149s@?", "+<??"),
    ("2m@220 2m@210 5s@? 175s@210", "+<+<"),

    // A rest shows where the first one ended.
    ("2m@220 1m@100 2m@210 4m@?", "+<??"),
  )
  plan = "easy:5m@50 hard:3m@110 hard:5m@105 easy:5m@50"
  expect outcomes(plan, "5m@100 {efforts} 4m@100") == expected
}

test "an effort isn't skipped if all that was heard of it could be given to the next" {
  plan = "easy:5m@50 hard:1m@110 hard:10m@105 easy:5m@50"
  expect blamed_efforts(review_of(plan, ride("5m@100 1m@210 7m@208 2m@? 1m@100"))) == 0
}

test "a gap in the last of several efforts in a row doesn't shorten the first" {
  plan = "easy:5m@50 hard:3m@115 hard:3m@110 hard:5m@105 easy:5m@50"
  expect blamed_efforts(review_of(plan, ride("5m@100 3m@220 3m@210 2m@200 3m@? 4m@100"))) == 0
}

test "an effort that was heard in full isn't blamed for a gap in the next, whatever comes after" (
  seed: u64,
) {
  var rng = random.new(seed), plan = "easy:4m@55 ", readings = ride("4m@110")
  (count, step) = (2 + rng.below(2), [-8, -5, 0, 5][rng.below(4)])
  power = 92 + rng.below(13)
  var seconds = 0
  for at in 0..count {
    percent = 110 + step * at
    seconds = 30 + 30 * rng.below(10)
    plan.add("hard:{seconds}s@{percent} ")
    readings.grow_by(seconds, 2 * percent * power / 100)
  }

  // The gap is anywhere in the last effort, and the cool-down is too short.
  from = readings.size - 1 - rng.below(seconds)
  for second in from..=from + rng.below(readings.size - from) { readings[second] = none }
  readings.grow_by(30 + rng.below(180), 100)
  found = review_of("{plan}easy:5m@50", readings, has_ended: rng.below(4) > 0)
  expect found.findings[count - 1].outcome is :completed | :unknown
}

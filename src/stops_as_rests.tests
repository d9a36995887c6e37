import random
import ./fade
import ./plans { targets_of, three, workout_of }
import ./review { Review }
import ./rides { Watts }
import ./riding { random_ladder, random_plan, review_of, ride, ride_exactly, starts_of }
import ./summaries { printed_marks, summary }
import ./verdicts { Outcome }

// ## Parting two efforts

test "a stop parts two efforts if it would complete their rest, and is at most twice as long" {
  (stop, expected) = each(
    ("108s@0", "++-<-<+ 5:00-8:00 9:48-11:18 13:06-14:36 fade began interval=4 at=11:18"),
    ("4m@0", "++-<-<+ 5:00-8:00 12:00-13:30 17:30-19:00 fade began interval=4 at=13:30"),
    ("241s@0", "++-+--+ 5:00-8:00 12:01-19:02 - fade began interval=6"),
  )
  expect summary(three, "5m@110 3m@220 {stop} 90s@220 {stop} 90s@220 5m@100") == expected
}

const long_then_short = "easy:5m@55 hard:4m@110 easy:1m@50 hard:1m@110 easy:5m@50"

test "so does pedaling that's too gentle to count" {
  expect summary(long_then_short, "5m@110 2m@220 1m@20 1m@220 5m@100")
    == "+<-++ 5:00-7:00 8:00-9:00 fade none"
}

test "a stop is a pause if it's too short for the rest, or leaves a later spell no effort" {
  expect summary(three, "5m@110 3m@220 2m@100 90s@220 30s@0 90s@220 5m@100")
    == "++++--+ 5:00-8:00 10:00-13:30 - fade began interval=6"
  expect summary(three, "5m@110 3m@220 2m@100 90s@220 2m@0 90s@220 2m@100 3m@220 1m@100")
    == "++++++< 5:00-8:00 10:00-15:00 17:00-20:00 fade none"
}

test "it's a pause too if a later spell would overrun its effort" {
  expect summary(long_then_short, "5m@110 2m@220 1m@0 2m@220 5m@100")
    == "++--+ 5:00-10:00 - fade began interval=4"
  expect summary(long_then_short, "5m@110 2m@220 90s@0 70s@220 5m@100")
    == "+<--+ 5:00-9:40 - fade began interval=2 at=9:40"
}

test "but an overrun doesn't matter if every effort was attempted with just its planned rest" {
  rest = each("2m@0", "2m@100")
  found = review_of(three, ride("5m@110 90s@220 {rest} 90s@220 {rest} 210s@220 5m@100"))
  expect printed_marks(found) == "+<+<+++" and fade.find(found) == :steady
}

test "a brief effort before a stop isn't lost to the long one after it" {
  plan = "easy:10m@60 {"hard:15s@110 easy:15s@50 ".repeat(2)}hard:5m@110 easy:5m@50"
  expect summary(plan, "10m@120 15s@220 15s@0 15s@220 15s@0 210s@220 5m@100")
    == "++-+-<+ 10:00-10:15 10:30-10:45 11:00-14:30 fade began interval=6 at=14:30"
}

test "a reading lost in the warm-up doesn't hide the short efforts of a rider who stops" {
  expect summary(three, "1m@110 1s@? 239s@110 3m@220 2m@0 90s@220 2m@0 90s@220 5m@100")
    == "++-<-<+ 5:00-8:00 10:00-11:30 13:30-15:00 fade began interval=4 at=11:30"
}

// Returns the readings with some rests stopped, or barely pedaled. `parts` has those of each
// interval.
fn stop_for_rests(edit rng: random.Rng, plan: Str, parts: [List<Watts?>]) -> List<Watts?> {
  intervals = targets_of(plan).map(each => each.interval)
  var readings = List<Watts?>()
  for at, part in parts {
    is_rest = intervals[at].kind is :easy
      and intervals[..at].any(other => other.kind is :hard)
      and intervals[at..].any(other => other.kind is :hard)
    if is_rest and rng.below(4) > 0 {
      readings.grow_by(part.size, [0, 0, 15][rng.below(3)])
    } else {
      readings.extend(part)
    }
  }

  readings
}

// Rides each easy interval as planned, and each effort for anything from half its time to `most`
// percent of it, at a power that may be a little off.
fn attempt_each(edit rng: random.Rng, plan: Str, most: Int) -> List<List<Watts?>> {
  var parts = List<List<Watts?>>()
  for Target { interval, watts, .. } in targets_of(plan) {
    (time, power) = if interval.kind is :easy {
      (100, 100)
    } else {
      (50 + rng.below(most - 49), 95 + rng.below(9))
    }

    parts.push(List<Watts?>.filled(interval.seconds * time / 100, watts * power / 100))
  }

  parts
}

fn efforts_and_fade(found: Review) -> (List<(Outcome, Span?)>, fade.Fade) {
  hard = found.findings.filter(finding => finding.target.interval.kind is :hard)
  (hard.map(finding => (finding.outcome, finding.span)), fade.find(found))
}

test "a rider who attempts every effort gets the same efforts and fade, pedaling her rests or not" (
  seed: u64,
) {
  var rng = random.new(seed)
  for plan in [random_plan(edit rng, 1 + rng.below(2)), random_ladder(edit rng)] {
    parts = attempt_each(edit rng, plan, most: [100, 130][rng.below(2)])
    expect efforts_and_fade(review_of(plan, stop_for_rests(edit rng, plan, parts)))
      == efforts_and_fade(review_of(plan, parts.flat_map(part => part)))
  }
}

test "each effort that's attempted in turn is found where it was ridden, however she rests" (
  seed: u64,
) {
  var rng = random.new(seed)
  plan = random_plan(edit rng, 1 + rng.below(2))
  parts = attempt_each(edit rng, plan, most: 100)
  starts = starts_of(parts)

  // The hard intervals are the odd ones.
  findings = review_of(plan, stop_for_rests(edit rng, plan, parts)).findings
  for at in 1..parts.size by 2 {
    expect findings[at].span == Span { from: starts[at], to: starts[at + 1] }
  }
}

// ## Showing a skipped effort

test "a rider who stands still through one effort, and rides the next on time, hasn't faded" {
  stop = each("7m@0", "7m@20", "2m@0 10s@220 290s@0")
  expect summary(three, "5m@110 3m@220 {stop} 3m@220 5m@100")
    == "++---++ 5:00-8:00 - 15:00-18:00 fade none"
}

test "a stop shows no skipped effort if it's too short for one, or they were all ridden" {
  expect summary(three, "5m@110 3m@220 4m@0 3m@220 5m@100")
    == "++-+--+ 5:00-8:00 12:00-15:00 - fade began interval=6"
  expect summary(three, "5m@110 3m@220 7m@0 3m@220 2m@100 3m@220 5m@100")
    == "++-++++ 5:00-8:00 15:00-18:00 20:00-23:00 fade none"
}

test "stopping for the other rests doesn't renumber the efforts after one that was left out" {
  sets = "{"hard:90s@110 easy:20s@55 ".repeat(3)}{"hard:80s@120 easy:100s@45 ".repeat(2)}"
  script = "4m@110 90s@220 20s@0 90s@220 38s@110 80s@240 100s@15 80s@240 100s@0 80s@240 4m@100"
  expect summary("easy:4m@55 {sets}hard:80s@120 easy:4m@50", script)
    .ends_with(" 4:00-5:30 5:50-7:20 - 7:58-9:18 10:58-12:18 13:58-15:18 fade none")
}

test "after a completed effort, a stop shows a skipped one just when pedaling that long would" (
  seed: u64,
) {
  var rng = random.new(seed)
  sets = 1 + rng.below(2)
  plan = random_plan(edit rng, sets)
  intervals = workout_of(plan).intervals
  if intervals.count(each => each.kind is :hard) < 3 { return }
  var parts = ride_exactly(plan)

  // The hard intervals are the odd ones. One between two others is left out, with the rest after
  // it. The rest before it takes their time exactly, or else any time up to twice that.
  skipped = 3 + 2 * rng.below(parts.size / 2 - 2)
  their_time = parts[skipped].size + parts[skipped + 1].size
  longer = if rng.below(2) == 0 { their_time } else { rng.below(2 * their_time) }
  parts[skipped - 1].grow_by(longer, 2 * intervals[skipped - 1].percent)
  (parts[skipped], parts[skipped + 1]) = ([], [])
  (expected, expected_fade) = efforts_and_fade(review_of(plan, parts.flat_map(part => part)))

  // Where rests differ, nothing says at what power another stop would have been pedaled.
  parts[skipped - 1] = List<Watts?>.filled(parts[skipped - 1].size, [0, 15][rng.below(2)])
  readings = if sets == 1 {
    stop_for_rests(edit rng, plan, parts)
  } else {
    parts.flat_map(part => part)
  }

  (efforts, faded) = efforts_and_fade(review_of(plan, readings))
  expect efforts.map(effort => effort.0) == expected.map(effort => effort.0)
    and faded == expected_fade
}

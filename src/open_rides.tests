// Tests the review of a ride that the bike hasn't ended.
import random
import ./fade
import ./fitness { Setting }
import ./plans { five_efforts, over_unders, six_times, sprints, three, workout_of }
import ./review { Review }
import ./rides { Recording, Watts }
import ./riding {
  any_plan, jumbled_plan, lose_some, pause_some, random_blocks, random_ladder, random_plan,
  review_of, ride, ride_at_leisure, ride_overlong, roughen, starts_of, today,
}
import ./stretches { Span }
import ./summaries { marks, outcomes, summary }
import ./targets
import ./units
import ./verdicts { Finding, Tally }
import ./workouts { Workout }

fn so_far(plan: Str, script: Str) -> Text { summary(plan, script, has_ended: false) }

// Expects nothing to be known of the first effort that begins after the ride, or of what follows
// it.
fn expect_rest_to_come(found: Review, starts: [Size]) {
  var is_to_come = false
  for at, Finding { target, span, outcome, .. } in found.findings {
    if target.interval.kind is :hard and starts[at] >= found.levels.size { is_to_come = true }
    if is_to_come { expect span is none and outcome is :unknown }
  }
}

// ## What's still to come

test "until a ride has ended, what's still to come is unknown" {
  expect outcomes(three, "5m@110 2m@220 2m@100 1m@220", has_ended: false) == "+<+????"
  expect outcomes(three, "5m@110 3m@220 75s@100 25s@? 20s@100 17s@220", has_ended: false)
    == "++?????"

  // This long rest would pass for the cool-down, if the ride had ended.
  expect outcomes(three, "5m@110 3m@220 7m@100", has_ended: false) == "+++????"
}

test "under way, a long warm-up isn't a skipped effort" {
  expect so_far(sprints, "11m@110 30s@260 30s@100 30s@260 10s@100")
    == "++++????? 11:00-11:30 12:00-12:30 - - fade unknown"
  expect so_far(three, "10m@110 3m@220 1m@100") == "++????? 10:00-13:00 - - fade unknown"
}

test "a real skip among like efforts only shows once the ride has ended" {
  script = "10m@110 30s@260 90s@100 30s@260 10s@100"
  expect so_far(sprints, script) == "++++????? 10:00-10:30 12:00-12:30 - - fade unknown"
  expect summary(sprints, "{script} 20s@100 30s@260 5m@100")
    == "+++-+++++ 10:00-10:30 - 12:00-12:30 13:00-13:30 fade none"
}

test "under way, timing still shows what was passed over before an unlike effort" {
  plan = "easy:4m@55 {"hard:40s@150 easy:2m@40 ".repeat(3)}hard:2m@100 easy:5m@50"
  expect so_far(plan, "4m@110 40s@300 2m@80 40s@300 280s@80 2m@200 1m@100")
    == "+++++-++? 4:00-4:40 6:40-7:20 - 12:00-14:00 fade none"
  expect so_far(
    "easy:5m@55 {"hard:2m@130 easy:1m@50 ".repeat(2)}hard:50s@130 easy:5m@50",
    "5m@110 2m@260 4m@100 50s@260 1m@100",
  ) == "+++-++? 5:00-7:00 - 11:00-11:50 fade none"
}

test "a rider who is still warming up hasn't cooled down" {
  expect so_far(three, "12m@110") == "+?????? - - - fade unknown"
  findings = review_of(three, ride("12m@110"), has_ended: false).findings
  expect findings[1..].all(finding => finding.span is none)
}

test "under way, an effort that was cut short is still shortened" {
  expect so_far(three, "10m@110 90s@220 2m@100 3m@220 1m@100")
    == "+<++??? 10:00-11:30 13:30-16:30 - fade unknown"
}

test "an effort that's still going on may turn out to be an earlier, longer one" {
  plan = "easy:5m@55 hard:3m@110 easy:2m@50 hard:1m@110 easy:5m@50"
  expect so_far(plan, "10m@110 1m@220") == "+???? 10:00-11:00 - fade unknown"
  expect so_far(plan, "10m@110 1m@220 30s@0") == "+???? 10:00-11:00 - fade unknown"
}

test "under way, a long rest doesn't outweigh the efforts around it" {
  plan = "easy:4m@55 {"hard:2m@120 easy:1m@50 ".repeat(3)}hard:2m@120 easy:10m@50"
  expect so_far(plan, "4m@110 1m@240 10m@100 2m@240 10s@100")
    == "+<++????? 4:00-5:00 15:00-17:00 - - fade unknown"
}

test "under way, a brisk warm-up isn't taken for an effort" {
  expect so_far("easy:10m@75 easy:2m@50 hard:10m@90 easy:5m@50", "10m@150") == "+??? - fade unknown"
  expect so_far("easy:2m@50 easy:10m@75 easy:2m@50 hard:10m@90", "1m@100 10m@150 1m@100")
    == "<+?? - fade unknown"
}

test "under way, the warm-up's steps and openers aren't taken for the main efforts" {
  main_set = "{"hard:8m@100 easy:4m@50 ".repeat(2)}easy:5m@50"
  expect so_far(
    "easy:10m@55 easy:3m@70 easy:2m@80 easy:2m@50 {main_set}",
    "552s@110 166s@140 113s@160 2m@100 334s@200",
  ) == "++++????? 15:51-21:25 - fade unknown"
  expect so_far(
    "easy:10m@55 {"hard:30s@110 easy:30s@55 ".repeat(2)}easy:3m@55 {main_set}",
    "14m@110 30s@220 40s@110 30s@220 2m@110 8m@200 1m@100",
  ) == "+++++<+???? 14:00-14:30 15:10-15:40 17:40-25:40 - fade unknown"
}

test "under way, a short effort doesn't jump ahead to a later one that it would complete" {
  plan = "easy:10m@55 hard:3m@100 easy:1m@50 hard:3m@110 easy:3m@50 hard:1m@100 easy:1m@50"
  expect so_far("{plan} hard:1m@100 easy:5m@50", "10m@110 56s@200 1m@100 2s@220")
    == "+<+?????? 10:00-10:56 - - - fade possible interval=2 at=10:56"
}

test "under way, a lull of a few seconds doesn't end an effort" {
  expect so_far(three, "2m@110 1m@220 5s@100") == "<?????? 2:00-3:00 - - fade unknown"
}

test "under way, an interval that was passed over for an unlike effort is still skipped" {
  plan = "easy:5m@55 hard:1m@150 easy:2m@50 hard:10m@95 easy:5m@50"
  expect so_far(plan, "8m@110 10m@190 1m@100") == "+-++? - 8:00-18:00 fade none"
}

test "an effort is unlike if it's much weaker or stronger, and isn't just for being longer" {
  (first, expected) = each(
    ("4m@125", "+-++? - 11:00-15:00 fade none"),
    ("4m@95", "+-++? - 11:00-15:00 fade none"),
    ("3m@110", "++??? 11:00-14:00 - fade unknown"),
  )
  plan = "easy:5m@55 hard:{first} easy:2m@50 hard:4m@110 easy:5m@50"
  expect so_far(plan, "11m@110 4m@220 1m@100") == expected
}

test "a gentle effort isn't taken for a long rest" {
  plan = "easy:5m@60 hard:30s@150 easy:1m@50 hard:2m@90 easy:5m@50"
  expect so_far(plan, "7m@120 2m@180 1m@100") == "+-++? - 7:00-9:00 fade none"
}

test "under way, a short effort is shortened even if the next follows with no rest" {
  expect so_far(over_unders, "5m@110 {five_efforts} 1m@180 2m@100")
    == "++++++<? {six_times} fade began interval=7 at=16:00"
  expect so_far(over_unders, "5m@110 1m@210 2m@180 30s@210")
    == "+<+????? 5:00-6:00 6:00-8:00 8:00-8:30 - - - fade unknown"
}

test "under way, a pause never makes an interval short" {
  plan = "hard:1m@150 easy:1m@50 hard:1m@150 easy:2m@50"
  first = each("1m@300", "80s@300", "2m@100 1m@300")
  expect outcomes(plan, "{first} 7s@100 2m@0 53s@100 1m@300", has_ended: false) == "+++?"

  // The same goes for efforts with no rest planned between them, and one that's taken anyway.
  script = "5m@110 2m@210 3m@100 105s@180 4m@0 15s@180 30s@210"
  expect not outcomes(over_unders, script, has_ended: false).contains("<")

  // This would be two short efforts with a stop for a rest, if the ride had ended.
  expect so_far(three, "5m@110 1m@220 2m@0 1m@220") == "+?????? 5:00-9:00 - - fade unknown"
}

test "under way, a sprint after a zero interval isn't the end of the effort before" {
  plan = "hard:3m@110 easy:1m@0 hard:20s@110 easy:1m@0 hard:20s@110"
  expect so_far(plan, "178s@220 1m@0 20s@220 30s@0") == "+++?? 0:00-2:58 3:58-4:18 - fade unknown"
}

test "under way, noise doesn't get a rider blamed" {
  script = "11m@110 30s@260 90s@100 20s@260 3m@0 10s@260 7s@100 2m@0 23s@100 30s@260 10s@100"
  for seed in 0..10 {
    found = review_of(sprints, roughen(ride(script), u64(seed)), has_ended: false)
    expect found.findings.all(finding => finding.outcome is :completed | :unknown)
    expect found.findings[5].outcome is :completed and found.findings[7].span is none
  }
}

test "under way, a rider who keeps to the plan isn't blamed or given what's still to come" (
  seed: u64,
) {
  var rng = random.new(seed)
  plan = any_plan(edit rng)
  unbroken = ride_at_leisure(edit rng, plan)
  parts = pause_some(edit rng, unbroken)
  whole = parts.flat_map(part => part)
  heard = whole[..1 + rng.below(whole.size)]
  readings = if rng.below(3) == 0 { lose_some(edit rng, heard) } else { copy heard }

  found = review_of(plan, readings, has_ended: false)
  expect found.findings.all(finding => finding.outcome is :completed | :unknown)
  expect_rest_to_come(found, starts_of(parts))
  expect fade.find(found) is not :began(onset) or (readings.has(none) and not onset.is_certain)
}

test "under way, the efforts so far have their true numbers, even if one was short" (seed: u64) {
  var rng = random.new(seed)
  plan = random_plan(edit rng, 1)
  var parts = ride_at_leisure(edit rng, plan)

  // The hard intervals are the odd ones.
  short = if rng.below(2) == 0 { some(1 + 2 * rng.below(parts.size / 2)) } else { none }
  if short is some(at) { parts[at].truncate(parts[at].size * (4 + rng.below(3)) / 10) }
  starts = starts_of(parts)
  seconds = 1 + rng.below(starts[parts.size])

  found = review_of(plan, parts.flat_map(part => part)[..seconds], has_ended: false)
  expect_rest_to_come(found, starts)
  for at, finding in found.findings {
    // An interval is plainly over once the rider has made an attempt at the next.
    if starts[at + 1] + targets.always_an_attempt > seconds { break }

    // A very short rest may be a lull in a short effort, until that would make the effort too long.
    if at == short and parts[at + 1].size < 30 {
      ridden = seconds - starts[at] - parts[at + 1].size
      if ridden < finding.target.interval.seconds + targets.always_an_attempt { break }
    }

    expect finding.outcome == if at == short { :shortened } else { :completed }

    // A lone reading can be blended into the effort beside it.
    if at % 2 == 0 { continue }
    expect finding.span is some(span)
      and (span.from - starts[at]).abs() <= 1
      and (span.to - starts[at + 1]).abs() <= 1
  }
}

test "under way, each effort has its true number, whatever the warm-up is like" (seed: u64) {
  var rng = random.new(seed)
  has_steps = rng.below(2) == 0
  steps = if has_steps { "easy:3m@70 easy:2m@{75 + rng.below(11)} easy:2m@50" } else { "" }
  openers = "hard:30s@110 easy:1m@50 ".repeat(rng.below(4))
  main_set = "hard:{2 + rng.below(7)}m@100 easy:3m@50 ".repeat(1 + rng.below(3))
  plan = "easy:10m@55 {steps} {openers}{main_set}"

  // Steps are each completed, though not in full. Without them, easy riding is of any length.
  var parts = List<List<Watts?>>()
  for interval in workout_of(plan).intervals {
    easy_percent = if has_steps { 91 + rng.below(10) } else { 50 + rng.below(150) }
    percent = if interval.kind is :hard { 100 } else { easy_percent }
    parts.push(List<Watts?>.filled(interval.seconds * percent / 100, 2 * interval.percent))
  }

  starts = starts_of(parts)
  seconds = 1 + rng.below(starts[parts.size])
  found = review_of(plan, parts.flat_map(part => part)[..seconds], has_ended: false)
  expect_rest_to_come(found, starts)
  for at, finding in found.findings {
    if finding.target.interval.kind is :easy or starts[at + 1] > seconds { continue }
    expect finding.outcome is :completed
    expect finding.span == Span { from: starts[at], to: starts[at + 1] }
  }
}

test "under way, a rider who has left the plan still completes nothing that's to come" (seed: u64) {
  var rng = random.new(seed)
  plan = random_plan(edit rng, 1)
  var parts = ride_at_leisure(edit rng, plan)
  for edit part in parts {
    if rng.below(3) == 0 { part.truncate(1 + rng.below(part.size)) }
  }

  parts = pause_some(edit rng, parts)
  starts = starts_of(parts)
  heard = parts.flat_map(part => part)[..1 + rng.below(starts[parts.size])]
  readings = if rng.below(3) == 0 { lose_some(edit rng, heard) } else { copy heard }

  // The hard intervals are the odd ones. One with a stop in it has the same readings as two short
  // ones with a stop for their rest, so it may take two numbers.
  var efforts = 0
  for at in 1..parts.size by 2 {
    if starts[at] < readings.size {
      efforts += if parts[at].has(0) { 2 } else { 1 }
    }
  }

  findings = review_of(plan, readings, has_ended: false).findings
  to_come = findings[min(2 * efforts + 1, findings.size)..]
  expect to_come.all(finding => finding.outcome is not :completed)
}

test "in any open ride, nothing follows an effort that's still to come" (
  workout: Workout,
  parts: List<(u8, Watts?)>,
) {
  var readings = List<Watts?>()
  for (seconds, reading) in parts.first_items(units.max_ride_seconds / 255) {
    readings.grow_by(seconds, reading)
  }

  history = [Setting { day: today, threshold: 200 }]
  found = review.review(workout, history, today, Recording { readings, has_ended: false })
  last_seen = found.findings.find_last_where(finding => {
    finding.target.interval.kind is :hard and finding.span is not none
  })

  var is_to_come = false
  for Finding { target, span, outcome, .. } in found.findings[(last_seen else -1) + 1..] {
    if target.interval.kind is :hard { is_to_come = true }
    if is_to_come { expect span is none and outcome is :unknown }
  }

  _ = fade.find(found)
}

// ## Running over

const ladder = "easy:10m@55 hard:1m@110 easy:2m@50 hard:2m@110 easy:2m@50 hard:3m@110 easy:5m@50"

test "under way, an effort that runs over isn't taken for the next, longer one" {
  script = "10m@110 1m@220 2m@100 168s@220 1m@100"
  expect so_far(ladder, script) == "++++??? 10:00-11:00 13:00-15:00 - fade unknown"
  expect review_of(ladder, ride(script), has_ended: false).findings[6].span is none
}

test "under way, a step of the warm-up that runs over isn't taken for the first effort" {
  plan = "easy:5m@50 easy:2m@80 easy:2m@50 hard:10m@95 easy:5m@50"
  script = "5m@100 6m@160 2m@100 3m@190"
  expect so_far(plan, script) == "+++?? 13:00-16:00 fade unknown"
  expect review_of(plan, ride(script), has_ended: false).findings[3].tally == Tally { ridden: 180 }
}

test "a ladder's short step that was really skipped only shows once the ride has ended" {
  script = "13m@110 2m@220 1m@100"
  expect so_far(ladder, script) == "++????? 13:00-14:00 - - fade unknown"
  expect summary(ladder, "{script} 1m@100 3m@220 5m@100")
    == "+-+++++ - 13:00-15:00 17:00-20:00 fade none"
}

test "under way, a step of a ladder that was cut short is still shortened" {
  script = "10m@110 1m@220 2m@100 1m@220 2m@100 30s@220"
  expect so_far(ladder, script).starts_with("+++<+?? 10:00-11:00 13:00-14:00 16:00-16:30 ")
}

test "under way, an interval that runs over isn't the next one at the same power" {
  plan = "easy:5m@55 hard:5m@95 hard:5m@95 easy:2m@50 easy:5m@50"
  expect so_far(plan, "5m@110 11m@190") == "++??? 5:00-10:00 - fade unknown"
  expect so_far(plan, "5m@110 11m@190 9m@100") == "++++? 5:00-10:00 11:00-16:00 fade none"
}

test "under way, an effort runs on through a pause, unless that's the zero interval after it" {
  plan = "easy:5m@55 {"hard:3m@110 easy:1m@0 ".repeat(3)}"
  (script, expected) = each(
    ("90s@220 1m@0 5m@220", "++?????"),
    ("200s@220 20s@0 3m@220", "++?????"),
    ("200s@220 1m@0", "+++????"),
    ("200s@220 1m@0 3m@220", "++++???"),
    ("1m@220 1m@? 1m@220 1m@0 3m@220", "+?++???"),
  )
  expect outcomes(plan, "5m@110 {script}", has_ended: false) == expected
}

test "under way, noise and lost readings don't undo the order" {
  plan = "easy:5m@50 easy:2m@80 easy:2m@50 hard:10m@95 easy:5m@50"
  expect so_far(plan, "5m@100 3m@160 20s@? 3m@160 2m@100 3m@190")
    == "+++?? 13:20-16:20 fade unknown"
  for seed in 0..10 {
    steps = roughen(ride("5m@100 6m@160 2m@100 3m@190"), u64(seed))
    expect marks(review_of(plan, steps, has_ended: false)) == "+++??"
    efforts = roughen(ride("10m@110 1m@220 2m@100 168s@220 1m@100"), u64(seed))
    expect marks(review_of(ladder, efforts, has_ended: false)) == "++++???"
  }
}

test "under way, running over never brings blame, or credit for an interval that isn't begun" (
  seed: u64,
) {
  var rng = random.new(seed)
  for plan in [
    any_plan(edit rng),
    random_blocks(edit rng),
    random_ladder(edit rng),
    jumbled_plan(edit rng),
  ] {
    // Where the plan has zero intervals, a pause could be one of those.
    var parts = ride_overlong(edit rng, plan)
    if not "{plan} ".contains("@0 ") { parts = pause_some(edit rng, parts) }
    starts = starts_of(parts)
    heard = parts.flat_map(part => part)[..1 + rng.below(starts[parts.size])]
    readings = if rng.below(3) == 0 { lose_some(edit rng, heard) } else { copy heard }

    found = review_of(plan, readings, has_ended: false)
    for at, finding in found.findings {
      expect finding.outcome is :completed | :unknown
      if starts[at] >= readings.size { expect finding.span is none and finding.outcome is :unknown }
    }

    expect fade.find(found) is not :began(onset) or (readings.has(none) and not onset.is_certain)
  }
}

test "under way, each interval is found where it was ridden, however long any of them ran on" (
  seed: u64,
) {
  var rng = random.new(seed)
  plan = random_ladder(edit rng)
  var parts = ride_overlong(edit rng, plan)
  if not plan.contains("@0 ") { parts = pause_some(edit rng, parts) }
  starts = starts_of(parts)
  readings = parts.flat_map(part => part)[..1 + rng.below(starts[parts.size])]

  for at, Finding { target, span, tally, outcome } in review_of(
    plan,
    readings,
    has_ended: false,
  ).findings {
    part = readings[min(starts[at], readings.size)..min(starts[at + 1], readings.size)]
    ridden = min(part.count(reading => reading == target.watts), target.interval.seconds)

    // The first two seconds of the latest interval could be a change of gear from the one before.
    if ridden <= 2 { continue }
    is_changing = readings[min(starts[at + 1], readings.size)..].count(reading => reading != 0) <= 2
    expect (outcome is :completed) == (ridden >= target.seconds_to_complete())
    expect span is some(place)
      and starts[at] <= place.from
      and (place.to <= starts[at + 1] or is_changing)
    expect tally.off_target == 0
  }
}

import random
import ./fade
import ./plans { three, workout_of }
import ./rides { Watts }
import ./riding {
  any_plan, jumbled_plan, pause_some, review_of, ride, ride_at_leisure, ride_exactly, roughen,
  starts_of, today,
}
import ./stretches { Span }
import ./summaries { marks, outcomes, summary }
import ./units
import ./verdicts { Tally }

// ## Verdicts

test "completed, shortened and skipped, with or without noise" {
  (script, expected) = each(
    ("5m@110 3m@220 2m@100 3m@220 2m@100 3m@220 5m@100", "+++++++"),
    ("5m@110 3m@220 2m@100 2m@220 2m@100 1m@220 5m@100", "+++<+<+"),
    ("5m@110 3m@220 7m@100 3m@220 5m@100", "+++-+++"),
    ("5m@110 3m@220 2m@100 3m@195 2m@100 3m@185 5m@100", "+++++++"),
    ("9m@110 1m@220 8m@0 2m@220 4m@100 3m@220 1m@0 2m@100 3m@220 20m@100", "+++++++"),
    ("5m@110 3m@220 2m@0 3m@220 2m@0 3m@220", "++-+-+-"),
    ("5m@110 3m@220 2m@100 1m@220", "+++<---"),
  )
  expect outcomes(three, script) == expected
  for seed in 0..10 {
    expect marks(review_of(three, roughen(ride(script), u64(seed)))) == expected
  }
}

test "barely turning the pedals isn't an effort" {
  expect summary("easy:5m@55 hard:3m@110 easy:5m@50", "5m@110 3m@1 5m@100")
    == "+-+ - fade began interval=2"
}

test "an interval is completed at nine tenths of its time" {
  expect outcomes("hard:100s@100", "90s@200") == "+"
  expect outcomes("hard:100s@100", "89s@200") == "<"
  expect outcomes("hard:100s@100", "89s@200 1s@?") == "?"
  expect outcomes("hard:100s@100", "19s@?") == "-"
  expect outcomes("hard:100s@100", "20s@?") == "?"
}

test "a span's seconds are all accounted for" {
  found = review_of("hard:3m@110", ride("1m@220 5s@? 30s@0 10s@100 2m@220"))
  expect found.findings[0].tally == Tally { ridden: 175, off_target: 10, paused: 30, unknown: 5 }
}

test "there's no review without a fitness setting from that day or earlier" {
  later = [Setting { day: Date { year: 2027, month: 1, day: 8 }, threshold: 200 }]
  recording = Recording { readings: [], has_ended: true }
  expect review(workouts.parse(["easy:5m@50"]), later, today, recording) fails Rejection.no_fitness
}

test "any ride can be reviewed against any workout" (workout: Workout, parts: List<(u8, Watts?)>) {
  var readings = List<Watts?>()
  for (seconds, reading) in parts.first_items(units.max_ride_seconds / 255) {
    readings.grow_by(seconds, reading)
  }

  history = [Setting { day: today, threshold: 200 }]
  var end = 0
  for finding in review(workout, history, today, Recording { readings, has_ended: true }).findings {
    span = finding.span else continue
    expect end <= span.from
      and readings[span.from] is not none
      and readings[span.to - 1] is not none
    expect finding.tally.ridden <= finding.target.interval.seconds
    end = span.to
  }
}

// ## A rider who does it all

test "a rider can pause anywhere, for any time, and still complete everything" {
  whole = ride("5m@110 3m@220 2m@100 3m@220 2m@100 3m@220 5m@100")
  pause = ride(each("10s@0", "2m@0", "3m@0", "20m@0"))
  for second in 0..whole.size by 20 {
    expect marks(review_of(three, whole[..second] + pause + whole[second..])) == "+++++++"
  }
}

test "an interval that's ridden in full is completed, even if it's brief and like its neighbor" {
  expect outcomes("easy:8s@70 hard:90s@80", "8s@140 90s@160") == "++"
  expect outcomes("easy:15s@88 hard:20s@100", "15s@176 20s@200") == "++"
}

test "a pause cuts nothing off a rider who did it all" {
  plan = "hard:1m@150 easy:1m@50 hard:1m@150 easy:2m@50"
  expect outcomes(plan, "1m@300 7s@100 2m@0 53s@100 1m@300 2m@100") == "++++"
}

test "with nothing lost, a rider who did it all in their own time has completed it all" (
  seed: u64,
) {
  var rng = random.new(seed)
  for plan in [any_plan(edit rng), jumbled_plan(edit rng)] {
    unbroken = ride_at_leisure(edit rng, plan)
    for parts in [pause_some(edit rng, unbroken), unbroken] {
      found = review_of(plan, parts.flat_map(part => part))
      expect found.findings.all(finding => finding.outcome is :completed)
    }
  }
}

// ## Finding each effort

test "sprints and over-unders are found through noise" {
  (plan, script) = each(
    ("hard:10s@200 easy:50s@50 ", "10s@400 50s@100 "),
    ("hard:20s@150 easy:10s@40 ", "20s@300 10s@80 "),
    ("hard:20s@150 easy:10s@0 ", "20s@300 10s@0 "),
    ("hard:1m@108 easy:2m@88 ", "1m@216 2m@176 "),
  )
  for seed in 0..10 {
    readings = roughen(ride("5m@110 {script.repeat(8)}"), u64(seed))
    expect marks(review_of("easy:5m@55 {plan.repeat(8)}", readings)) == "+".repeat(17)
  }
}

test "brief efforts that are close to their rests are found, even if the cool-down is cut short" {
  plan = "easy:10m@55 {"hard:30s@105 easy:30s@95 ".repeat(4)}easy:5m@50"
  script = "10m@110 {"30s@210 30s@190 ".repeat(4)}299s@100"
  expect summary(plan, script)
    == "++++++++++ 10:00-10:30 11:00-11:30 12:00-12:30 13:00-13:30 fade none"
}

// The cool-down is short, so only the alignment can give the rider their due.
test "each effort is found where it was ridden, however brief and close to its neighbors it is" (
  seed: u64,
) {
  var rng = random.new(seed)
  threshold = 100 + rng.below(300)
  (low, step) = (70 + rng.below(30), 8 + rng.below(20))
  (work, rest) = (5 + rng.below(90), 5 + rng.below(90))
  pair = "hard:{work}s@{low + step} {["easy", "hard"][rng.below(2)]}:{rest}s@{low} "
  plan = "easy:4m@45 {pair.repeat(1 + rng.below(6))}hard:{work}s@{low + step} easy:4m@40"

  var parts = ride_exactly(plan, threshold)
  parts[parts.size - 1].truncate(rng.below(240))
  starts = starts_of(parts)
  found = review_of(plan, parts.flat_map(part => part), threshold: threshold)
  for at in 1..parts.size - 1 {
    expect found.findings[at].outcome is :completed
    expect found.findings[at].span == Span { from: starts[at], to: starts[at + 1] }
  }

  expect fade.find(found) is :steady
}

test "a sprint isn't skipped because the easy riding around it was longer or shorter" {
  last = "easy:10m@55 hard:20m@95 easy:5m@55 hard:30s@150 easy:10m@50"
  expect summary(last, "10m@110 20m@190 8m@110 30s@300")
    == "++++- 10:00-30:00 38:00-38:30 fade none"

  first = "easy:10m@55 hard:30s@150 easy:5m@55 hard:20m@95 easy:5m@50"
  expect summary(first, "13m@110 30s@300 3m@110 20m@190 5m@100")
    == "++<++ 13:00-13:30 16:30-36:30 fade none"
}

test "an effort that runs over isn't split, nor are two short ones joined, to complete one more" {
  plan = "easy:10m@55 hard:8m@110 easy:3m@50 {"hard:3m@100 easy:1m@50 ".repeat(2)}easy:5m@50"
  expect outcomes(plan, "10m@110 675s@220 3m@100 3m@200 10m@100") == "+++++-++"

  pair = "easy:10m@55 {"hard:3m@110 easy:30s@50 ".repeat(2)}easy:5m@50"
  expect outcomes(pair, "10m@110 95s@220 30s@100 81s@220 330s@100") == "+<+<++"
}

test "every effort that's ridden in full is completed, however long or short the easy riding is" (
  seed: u64,
) {
  var rng = random.new(seed), words: List<Text> = ["easy:10m@55"]
  for _ in 0..=rng.below(5) {
    effort = ["8s@200", "30s@150", "2m@120", "10m@95"][rng.below(4)]
    words.extend(["hard:{effort}", "easy:{1 + rng.below(8)}m@50"])
  }

  // Each rest is still long enough to part two efforts, and the cool-down may be left out.
  plan = words.join(" ")
  var parts = List<List<Watts?>>()
  for interval in workout_of(plan).intervals {
    seconds = if interval.kind is :hard { interval.seconds } else { 30 + rng.below(900) }
    parts.push(List<Watts?>.filled(seconds, 2 * interval.percent))
  }

  if rng.below(2) == 0 { _ = parts.pop() }
  starts = starts_of(parts)
  found = review_of(plan, parts.flat_map(part => part))
  for at in 1..parts.size by 2 {
    expect found.findings[at].outcome is :completed
    expect found.findings[at].span == Span { from: starts[at], to: starts[at + 1] }
  }

  expect fade.find(found) is :steady
}

// Makes up rides for the tests.
import random
import time { Date }
import ./fitness { Setting, Threshold }
import ./plans { targets_of, workout_of }
import ./review { Review }
import ./rides { Recording, Watts }

// Reads a ride such as "2m@100 30s@0 10s@? 3m@220", where ? stands for lost readings.
pub fn ride(script: Str) -> List<Watts?> {
  var readings = List<Watts?>()
  for word in script.words() {
    (length, some(power)) = word.cut('@') else panic("a part has no @")
    duration = time.parse_duration(length) else panic("a part has a bad length")
    watts: Watts? = if power == "?" { none } else { power.to_int() else panic("bad watts") }
    readings.grow_by(duration.seconds(), watts)
  }

  readings
}

// Makes readings look like a person's. Power takes a few seconds to change, drifts by a few
// percent, and jumps by up to 12% from one second to the next.
pub fn roughen(readings: [Watts?], seed: u64) -> List<Watts?> {
  var rng = random.new(seed), rough = List<Watts?>(), power = F64(readings[0] else 0), drift = 0.0
  for reading in readings {
    if reading is some(watts) and watts > 0 {
      power += (F64(watts) - power) * 0.6
      drift = drift * 0.9 + (rng.float() - 0.5) * 0.03
      jump = (rng.float() + rng.float() - 1.0) * 0.12
      rough.push((power * (1.0 + drift + jump)).to_int_clamped(1, 4_000))
    } else {
      rough.push(reading)
    }
  }

  rough
}

pub const today = Date { year: 2027, month: 1, day: 7 }

// With the usual threshold, the watts are twice the percentage.
pub fn review_of(
  plan: Str,
  readings: List<Watts?>,
  has_ended: Bool = true,
  threshold: Threshold = 200,
) -> Review {
  history = [Setting { day: today, threshold }]
  review.review(workout_of(plan), history, today, Recording { readings, has_ended })
}

// Returns the words for a warm-up and some sets of like efforts, each with its rest. A set has from
// `fewest` to four efforts.
pub fn random_sets(edit rng: random.Rng, sets: Size, fewest: Size) -> List<Text> {
  var words: List<Text> = ["easy:4m@55"]
  for _ in 0..sets {
    (work, rest) = (10 + 10 * rng.below(18), 10 + 10 * rng.below(12))
    (hard, easy) = (90 + 10 * rng.below(8), 40 + 5 * rng.below(5))
    for _ in 0..fewest + rng.below(5 - fewest) {
      words.extend(["hard:{work}s@{hard}", "easy:{rest}s@{easy}"])
    }
  }

  words
}

// Returns a warm-up, some sets of at least two like efforts and a cool-down.
pub fn random_plan(edit rng: random.Rng, sets: Size) -> Text {
  var words = random_sets(edit rng, sets, fewest: 2)
  words[words.size - 1] = "easy:4m@50"
  words.join(" ")
}

// Returns a warm-up, efforts that alternate between two levels with no rest, and a cool-down.
pub fn random_over_unders(edit rng: random.Rng) -> Text {
  (over, under) = (30 + 30 * rng.below(4), 30 + 30 * rng.below(4))
  "easy:4m@55 {"hard:{over}s@105 hard:{under}s@90 ".repeat(2 + rng.below(7))}easy:4m@50"
}

// Returns a warm-up, blocks of efforts with no rest between them, a rest after each block, and a
// cool-down. Neighbors often have the same target.
pub fn random_blocks(edit rng: random.Rng) -> Text {
  var words: List<Text> = ["easy:4m@55"]
  for _ in 0..=rng.below(2) {
    for _ in 0..=rng.below(3) {
      words.push("hard:{30 + 30 * rng.below(8)}s@{[95, 110][rng.below(2)]}")
    }

    words.push("easy:{10 + 10 * rng.below(18)}s@{[40, 50][rng.below(2)]}")
  }

  "{words.join(" ")} easy:5m@50"
}

// Returns a warm-up that may have steps, efforts that differ in length and may differ in power, and
// a cool-down. No interval is like the next, and a rest may be a zero interval.
pub fn random_ladder(edit rng: random.Rng) -> Text {
  var words: List<Text> = ["easy:4m@55"]
  if rng.below(2) == 0 {
    words.extend(["easy:1m@68", "easy:2m@{75 + rng.below(11)}", "easy:1m@50"])
  }

  for _ in 0..=rng.below(4) {
    percent = [95, 110, 110, 150][rng.below(4)]
    words.push("hard:{10 + 10 * rng.below(30)}s@{percent}")
    if rng.below(4) == 0 { words.push("easy:{10 + 10 * rng.below(12)}s@{percent - 15}") }
    words.push("easy:{10 + 10 * rng.below(12)}s@{[0, 40, 50, 50][rng.below(4)]}")
  }

  "{words.join(" ")} easy:3m@60"
}

// Returns a warm-up, efforts whose targets rise or fall by a few percent each time, and a
// cool-down. They may have rests between them.
pub fn random_ramp(edit rng: random.Rng) -> Text {
  (seconds, step) = (60 + 30 * rng.below(9), [-7, -5, 5, 6, 10][rng.below(5)])
  rest = if rng.below(2) == 0 { "" } else { "easy:{30 + 30 * rng.below(6)}s@50" }
  efforts = List.filled_by(2 + rng.below(5), at => "hard:{seconds}s@{115 + step * at}")
  "easy:4m@55 {efforts.join(" {rest} ")} easy:4m@50"
}

// Returns one or two sets of like efforts, or over-unders.
pub fn any_plan(edit rng: random.Rng) -> Text {
  if rng.below(3) == 0 {
    random_over_unders(edit rng)
  } else {
    random_plan(edit rng, 1 + rng.below(2))
  }
}

// Returns intervals of any kind in any order, which may be brief and close to each other in power.
pub fn jumbled_plan(edit rng: random.Rng) -> Text {
  var words = List<Text>()
  for _ in 0..=rng.below(9) {
    seconds = [5, 8, 10, 15, 20, 30, 45, 60, 90, 120, 180, 300][rng.below(12)]
    (hard, easy) = (80 + 5 * rng.below(16), if rng.below(10) == 0 { 0 } else { 40 + rng.below(50) })
    words.push(if rng.below(2) == 0 { "hard:{seconds}s@{hard}" } else { "easy:{seconds}s@{easy}" })
  }

  words.join(" ")
}

// Rides each interval for just its time and at just its target. Returns the readings of each.
pub fn ride_exactly(plan: Str, threshold: Threshold = 200) -> List<List<Watts?>> {
  targets_of(plan, threshold)
    .map(target => List<Watts?>.filled(target.interval.seconds, target.watts))
}

// Rides as `ride_exactly` does, but some easy intervals go on for longer.
pub fn ride_at_leisure(edit rng: random.Rng, plan: Str) -> List<List<Watts?>> {
  var parts = List<List<Watts?>>()
  for interval in workout_of(plan).intervals {
    extra = if interval.kind is :easy and rng.below(2) == 0 { rng.below(300) } else { 0 }
    parts.push(List<Watts?>.filled(interval.seconds + extra, 2 * interval.percent))
  }

  parts
}

// Rides as `ride_exactly` does, but any interval may run on, for a moment or for many minutes.
pub fn ride_overlong(edit rng: random.Rng, plan: Str) -> List<List<Watts?>> {
  var parts = List<List<Watts?>>()
  for interval in workout_of(plan).intervals {
    extra = rng.below([1, 10, interval.seconds, 900][rng.below(4)])
    parts.push(List<Watts?>.filled(interval.seconds + extra, 2 * interval.percent))
  }

  parts
}

// Stops for up to five minutes in some of the parts.
pub fn pause_some(edit rng: random.Rng, parts: [List<Watts?>]) -> List<List<Watts?>> {
  var paused = List<List<Watts?>>()
  for part in parts {
    pause = List<Watts?>.filled(if rng.below(4) == 0 { rng.below(300) } else { 0 }, 0)
    second = rng.below(part.size)
    paused.push(part[..second] + pause + part[second..])
  }

  paused
}

// Returns the second at which each part begins, and then the one at which the last ends.
pub fn starts_of(parts: [List<Watts?>]) -> List<Size> {
  List<Size>.filled_by(parts.size + 1, at => parts[..at].sum(part => part.size))
}

// Loses at least one reading, in gaps of any length.
pub fn lose_some(edit rng: random.Rng, take readings: List<Watts?>) -> List<Watts?> {
  gaps = 1 + rng.below([1, 4, 30][rng.below(3)])
  with_gaps(edit rng, readings, gaps)
}

pub fn with_gaps(edit rng: random.Rng, take readings: List<Watts?>, gaps: Size) -> List<Watts?> {
  var left = readings
  for _ in 0..gaps {
    from = rng.below(left.size)
    length = 1 + rng.below([3, 20, 400, 400][rng.below(4)])
    for second in from..min(from + length, left.size) { left[second] = none }
  }

  left
}

// Returns a ride that may cut intervals short, stop, be noisy, lose readings and end anywhere.
pub fn ride_anyhow(edit rng: random.Rng, plan: Str) -> List<Watts?> {
  var parts = ride_at_leisure(edit rng, plan)
  for edit part in parts {
    if rng.below(5) == 0 { part.truncate(1 + rng.below(part.size)) }
  }

  var readings = pause_some(edit rng, parts).flat_map(part => part)
  if rng.below(3) == 0 { readings = roughen(readings, u64(rng.below(1_000_000))) }
  if rng.below(3) == 0 { readings.truncate(1 + rng.below(readings.size)) }
  if rng.below(4) == 0 { readings } else { lose_some(edit rng, readings) }
}

// Rides each effort in full. Each easy interval is a mixture of stopping, riding at any power and
// lost readings, and lasts for about its time.
pub fn rest_anyhow(edit rng: random.Rng, plan: Str) -> List<Watts?> {
  var readings = List<Watts?>()
  for interval in workout_of(plan).intervals {
    watts = 2 * interval.percent
    if interval.kind is :hard {
      readings.grow_by(interval.seconds, watts)
      continue
    }

    for _ in 0..4 {
      ways: List<Watts?> = [0, 0, 20, watts, rng.below(250), none]
      readings.grow_by(1 + rng.below(interval.seconds / 2), ways[rng.below(ways.size)])
    }
  }

  if rng.below(3) == 0 { roughen(readings, u64(rng.below(1_000_000))) } else { readings }
}

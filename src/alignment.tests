import random
import ./plans { targets_of, three }
import ./riding { ride }

// With a threshold of 100 W, a percentage is also the watts.
fn spans(plan: Str, script: Str) -> Text {
  found = align(targets_of(plan, 100), stretches.levels_of(ride(script)))
  found.map(span => span?.text() else "-").join(" ")
}

expect spans(three, "") == "- - - - - - -"

test "a ride that follows the plan" {
  expect spans(three, "5m@55 3m@110 2m@50 3m@110 2m@50 3m@110 5m@50")
    == "0:00-5:00 5:00-8:00 8:00-10:00 10:00-13:00 13:00-15:00 15:00-18:00 18:00-23:00"
}

test "an effort carries on through a long pause, or a short lull" {
  expect spans(three, "5m@55 1m@110 10m@0 2m@110 2m@50 1m@110 20s@50 2m@110")
    == "0:00-5:00 5:00-18:00 18:00-20:00 20:00-23:20 - - -"
}

test "the timing shows which of several identical efforts was skipped" {
  expect spans(three, "5m@55 3m@110 7m@50 3m@110 5m@50")
    == "0:00-5:00 5:00-8:00 8:00-10:00 - 13:00-15:00 15:00-18:00 18:00-23:00"
  expect spans(three, "10m@55 3m@110 2m@50 3m@110 5m@50")
    == "0:00-5:00 - 8:00-10:00 10:00-13:00 13:00-15:00 15:00-18:00 18:00-23:00"
}

test "an extra rest isn't a skipped effort, even if the rider gives up later" {
  expect spans(three, "5m@55 3m@110 4m@50 3m@110 2m@50 3m@110 5m@50")
    == "0:00-5:00 5:00-8:00 8:00-10:00 12:00-15:00 15:00-17:00 17:00-20:00 20:00-25:00"
  expect spans(three, "5m@55 3m@110 4m@50 3m@110 7m@50")
    == "0:00-5:00 5:00-8:00 8:00-10:00 12:00-15:00 15:00-17:00 - 17:00-22:00"
}

test "an effort that runs over isn't the next one, unless it covers most of that" {
  expect spans(three, "5m@55 4m@110") == "0:00-5:00 5:00-8:00 - - - - -"
  expect spans(three, "5m@55 6m@110") == "0:00-5:00 5:00-8:00 - 8:00-11:00 - - -"
}

test "short efforts with stops between them aren't joined into one" {
  expect spans(three, "5m@55 1m@110 2m@0 1m@110") == "0:00-5:00 5:00-6:00 - 8:00-9:00 - - -"
}

test "a gap takes up the intervals that fit in it" {
  expect spans(three, "4m@55 6m@? 3m@110 1m@50") == "0:00-4:00 - - 10:00-13:00 13:00-14:00 - -"
  expect spans(three, "5m@55 6m@? 3m@110 1m@50") == "0:00-5:00 - - 11:00-14:00 14:00-15:00 - -"
}

test "power shows which step of a ladder was left out" {
  expect spans("hard:1m@100 hard:1m@115 hard:1m@130", "1m@100 1m@130") == "0:00-1:00 - 1:00-2:00"
}

test "a long cool-down doesn't outweigh the sprints" {
  expect spans(
    "easy:20m@50 hard:10s@200 easy:1m@50 hard:10s@200 easy:5m@50",
    "1m@50 10s@200 1m@50 10s@200 30m@50",
  ) == "0:00-1:00 1:00-1:10 1:10-2:10 2:10-2:20 2:20-7:20"
}

test "a brisk warm-up isn't taken for the hard effort that never came" {
  expect spans("easy:10m@75 easy:2m@50 hard:10m@90 easy:5m@50", "10m@75 2m@50")
    == "0:00-10:00 10:00-12:00 - -"
}

test "a ride that stops in the warm-up isn't all cool-down" {
  expect spans(three, "5m@50") == "0:00-5:00 - - - - - -"
}

// ## A slow search

// Tries every span for every interval.
fn best_score(plan: [Target], sheets: [Sheet], at: Size, start: Size) -> Int {
  target = plan.get(at) else return 0
  sheet = sheets[at]
  var best = Int.min_value()
  for to in start..sheet.points.size {
    rest = best_score(plan, sheets, at + 1, to)
    best = max(best, rest - sheet.skip_cost[to])
    for from in start..to {
      if target.seconds_to_attempt()
          <= sheet.progress[to] - sheet.progress[from]
          <= target.interval.seconds {
        earned = sheet.points[to] - sheet.points[from] + sheet.end_bonus[to]
        best = max(best, earned - sheet.start_cost[from] + rest)
      }
    }
  }

  best
}

test "the search finds the best score" (seed: u64) {
  var rng = random.new(seed), words = List<Text>(), levels = List<Level>()
  for _ in 0..3 {
    words.push(["easy:8s@50", "hard:5s@110", "hard:7s@130"][rng.below(3)])
  }

  choices: [Level; 5] = [:unknown, :paused, :steady(50), :steady(105), :steady(130)]
  for _ in 0..7 { levels.grow_by(1 + rng.below(7), choices[rng.below(5)]) }

  plan = targets_of(words.join(" "), 100)
  sheets = List.filled_by(plan.size, at => scoring.sheet(plan, at, levels))
  var scores = List.filled(levels.size + 1, 0)
  for at in 0..plan.size { _ = add_interval(edit scores, plan, at, levels) }
  expect scores[levels.size] == best_score(plan, sheets, 0, 0)
}

import random
import ./plans { four, three, two }
import ./riding { any_plan, jumbled_plan, random_ladder, review_of, ride, ride_anyhow }
import ./units

fn text_of(found: Review) -> Text {
  score = of(found)
  "{score.verdict.name} {score.text()}"
}

fn scored(plan: Str, script: Str) -> Text { text_of(review_of(plan, ride(script))) }

test "only the hard intervals are key, so a short cool-down doesn't matter" {
  expect scored(two, "5m@110 3m@220 2m@100 3m@220 1m@100")
    == "done completed=2/2 power=100% fade=none"
}

test "an under isn't key, and in a plan with no hard interval every one is" {
  expect scored("hard:1m@105 easy:1m@95 easy:2m@50", "1m@210 20s@190 2m@100")
    == "done completed=1/1 power=100% fade=none"
  expect scored("easy:10m@70 easy:10m@30", "10m@140 2m@60")
    == "partial completed=1/2 power=100% fade=none"
}

test "a short effort makes a ride partial, even if another is unknown" {
  script = "5m@110 1m@220 20s@0 10s@100 2m@222 3m@100 3m@? 2m@100 30s@0 2m@210 7m@100"
  expect scored(four, script) == "partial completed=1/4 power=98% fade=possible"
}

test "two short efforts with a stop for their rest aren't scored as one that's completed" {
  expect scored(three, "5m@110 3m@220 2m@0 90s@220 2m@0 90s@220 5m@100")
    == "partial completed=1/3 power=100% fade=began"
}

test "a gap in one effort doesn't make a ride partial for the one before" {
  plan = "easy:5m@50 hard:3m@110 hard:5m@105 easy:5m@50"
  expect scored(plan, "5m@100 3m@210 2m@200 3m@? 4m@100").starts_with("unknown ")
}

test "power goes by the printed average, and a half is rounded up" {
  // The true average is 200.5 W, which is only 100.25%.
  expect scored("hard:1m@100", "30s@200 30s@201") == "done completed=1/1 power=101% fade=none"
  expect Power { ridden: 1_004, asked: 1_000 }.field() == " power=100%"
}

test "power is left out if no key interval was ridden, or their targets are 0" {
  expect scored(two, "18m@100") == "partial completed=0/2 fade=began"
  expect scored(two, "18m@?") == "unknown completed=0/2 fade=unknown"
  expect scored("easy:1m@0", "1m@0") == "done completed=1/1 fade=none"
}

// Reads a field such as ridden=3:00@220W, as seconds and watts.
fn effort_in(words: [Str], name: Str) -> (Int, Int) {
  word = words.first_where(word => word.starts_with("{name}=")) else return (0, 0)
  numbers = word.split_in(ascii_set("=:@W")).list()[1..4].map(part => units.parse_number(part))
  (60 * numbers[0] + numbers[1], numbers[2])
}

// Works the figures out as the coach would, from nothing but the report's text.
fn by_hand(lines: [Text]) -> Text {
  intervals = lines.filter(line => line[0].is_digit())
  hard = intervals.filter(line => line.contains(" hard "))
  var outcomes = List<Text>(), ridden = 0, asked = 0
  for line in if hard.is_empty() { intervals } else { hard } {
    words = line.words().list()
    outcomes.push(words[2])
    (seconds, watts) = effort_in(words, "ridden")
    ridden += seconds * watts
    asked += seconds * effort_in(words, "plan").1
  }

  completed = outcomes.count(outcome => outcome == "completed")
  verdict = if completed == outcomes.size {
    "done"
  } else if outcomes.has("shortened") or outcomes.has("skipped") {
    "partial"
  } else {
    "unknown"
  }

  power = if asked == 0 { "" } else { " power={(1_000 * ridden / asked + 5) / 10}%" }
  faded = lines[lines.size - 1].words().list()[1]
  "{verdict} completed={completed}/{outcomes.size}{power} fade={faded}"
}

test "any ride's figures are those that its report's text gives" (seed: u64) {
  var rng = random.new(seed)
  plan = match rng.below(3) {
    0 => any_plan(edit rng)
    1 => random_ladder(edit rng)
    else => jumbled_plan(edit rng)
  }

  readings = ride_anyhow(edit rng, plan)
  found = review_of(plan, readings, has_ended: rng.below(2) == 0, threshold: 180 + rng.below(60))
  expect text_of(found) == by_hand(report.lines("hills", found))
}

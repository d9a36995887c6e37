import random
import ./fade
import ./plans { ramp, targets_of }
import ./riding {
  any_plan, random_blocks, random_ladder, random_plan, random_ramp, review_of, ride, ride_exactly,
  roughen, starts_of,
}
import ./summaries { fade_line, marks, outcomes, summary }

const rising = "easy:10m@55 hard:10m@90 easy:5m@50 hard:10m@95 easy:5m@50 hard:10m@100 easy:5m@50"

test "a rider who gives up keeps her numbers, unless her warm-up had room for the first effort" {
  (script, expected) = each(
    ("12m@110 10m@189 5m@100 10m@199", "+++++-- 12:00-22:00 27:00-37:00 - fade began interval=6"),
    ("10m@110 10m@189 5m@0 10m@199", "++-++-- 10:00-20:00 25:00-35:00 - fade began interval=6"),
    ("1199s@110 10m@190 5m@100 10m@200", "+++++-- 19:59-29:59 34:59-44:59 - fade began interval=6"),
    ("20m@110 10m@190 5m@100 10m@200", "+-<++++ - 20:00-30:00 35:00-45:00 fade none"),
    ("25m@110 10m@190 5m@100 10m@200", "+-+++++ - 25:00-35:00 40:00-50:00 fade none"),
  )
  expect summary(rising, "{script} 5m@100") == expected
}

test "a rider who leaves a ramp keeps her steps' numbers, if each lasted about its time" {
  (steps, expected, expected_fade) = each(
    // She's 4% over on each step, and never reaches the last.
    ("1m@208 1m@220 1m@232 1m@244 1m@256", "++++++-+", "began interval=7"),
    ("54s@208 66s@220 54s@232 66s@244 54s@256", "++++++-+", "began interval=7"),
    ("66s@200 66s@212 66s@224 66s@236 66s@248", "++++++-+", "began interval=7"),

    // These last as long as five steps, but aren't five.
    ("1m@200 30s@212 1m@224 1m@236 1m@248 1m@260", "++<+++++", "none"),
    ("1m@200 30s@212 30s@224 1m@236 1m@248 1m@260", "+++-++++", "none"),
    ("50s@200 50s@212 50s@224 50s@236 50s@248 50s@260", "+<<<<<<+", "began interval=2 at=5:50"),

    // Jumping over a close step looks just like giving up.
    ("1m@200 1m@224 1m@236 1m@248 1m@260", "++++++-+", "began interval=7"),
  )
  script = "5m@100 {steps} 5m@100"
  expect outcomes(ramp, script) == expected
  expect fade_line(ramp, script) == "fade {expected_fade}"
}

test "an effort keeps its number if it's within 10% of its target, and not if it's further" {
  falling = "easy:10m@60 hard:4m@115 easy:3m@50 hard:4m@108 easy:5m@50"
  expect summary(falling, "10m@120 4m@214 5m@100") == "++--+ 10:00-14:00 - fade began interval=4"

  steps = "easy:5m@50 hard:1m@100 hard:1m@115 hard:1m@130 easy:5m@50"
  expect outcomes(steps, "5m@100 1m@200 1m@253 5m@100") == "+++-+"
  expect outcomes(steps, "5m@100 1m@200 1m@{each(254, 260)} 5m@100") == "++-++"
}

test "noise doesn't undo the numbers of a rider who gives up, or lose her a brief last effort" {
  seed = u64(each(0..10))
  tiring = roughen(ride("10m@110 10m@189 5m@100 10m@199 5m@100"), seed)
  expect fade.find(review_of(rising, tiring)).text() == "fade began interval=6"

  kick = roughen(ride("5m@110 5m@210 13s@220 4m@100"), seed)
  expect marks(review_of("easy:5m@55 hard:5m@105 hard:10s@110 easy:5m@50", kick)) == "+++<"
}

test "steps of 2% are told apart if they're held steady, and a wobble of a watt isn't a step" {
  close = "easy:5m@50 hard:2m@100 hard:2m@102 hard:2m@104 hard:2m@106 easy:5m@50"
  expect outcomes(close, "5m@100 110s@217 130s@221 110s@225 5m@100") == "++++-+"

  pair = "easy:5m@50 hard:10m@95 hard:10m@95 easy:5m@50"
  expect outcomes(pair, "5m@100 {"5s@190 5s@191 ".repeat(111)}5m@100") == "++<+"
}

test "a brisk step of the warm-up isn't the first effort of a rider who gives up" {
  plan = "easy:5m@50 easy:3m@80 easy:2m@50 hard:8m@90 easy:3m@50 hard:8m@90 easy:5m@50"
  expect summary(plan, "5m@100 3m@171 2m@100 8m@180 5m@100")
    == "+<++--+ 10:00-18:00 - fade began interval=6"
}

test "a rider who is weak in one effort, and then gives up, keeps what she did before" {
  openers = "easy:10m@60 hard:1m@100 easy:1m@50 hard:1m@100 easy:4m@50"
  expect summary(
    "{openers} hard:5m@110 easy:10m@50 hard:20m@100 easy:10m@50",
    "10m@120 1m@200 1m@100 1m@200 4m@100 5m@200 10m@100",
  ) == "+++++++-- 10:00-11:00 12:00-13:00 17:00-22:00 - fade began interval=6 at=17:00"
}

test "a rider who gives up soon after starting an effort keeps what they did before" {
  (plan, script, expected) = each(
    ("hard:1m@95 easy:20s@40 hard:3m@110 easy:8m@50", "1m@190 20s@80 16s@220", "+++--"),
    ("{"hard:80s@110 easy:90s@55 ".repeat(2)}hard:10s@90 easy:4m@50", "7s@220", "+------"),
    ("hard:3m@95 easy:100s@40 hard:30s@95 hard:1m@95 easy:7m@50", "75s@190", "+<----"),
  )
  expect outcomes("easy:4m@55 {plan}", "4m@110 {script}") == expected
}

test "a rider who keeps to the plan and then gives up has completed just what they rode" (
  seed: u64,
) {
  var rng = random.new(seed)
  for plan in [any_plan(edit rng), random_blocks(edit rng)] {
    parts = ride_exactly(plan)
    starts = starts_of(parts)
    seconds = rng.below(starts[parts.size])
    found = review_of(plan, parts.flat_map(part => part)[..seconds])

    // The first seconds of a long effort can be just the readings of a later sprint.
    last_part = seconds - (starts.last_where(start => start <= seconds) else 0)
    for at, finding in found.findings {
      if starts[at + 1] <= seconds { expect finding.outcome is :completed }
      if finding.target.seconds_to_complete() <= last_part < targets.always_an_attempt { continue }
      if starts[at] >= seconds and finding.target.interval.kind is :hard {
        expect finding.outcome is not :completed
      }
    }
  }
}

test "a rider who keeps near the plan and then gives up is credited with just the efforts she rode" (
  seed: u64,
) {
  var rng = random.new(seed)
  for plan in [random_ramp(edit rng), random_plan(edit rng, 2), random_ladder(edit rng)] {
    planned = targets_of(plan)
    (count, power) = (1 + rng.below(planned.size - 1), 91 + rng.below(19))
    var parts = List<List<Watts?>>()
    for Target { interval, watts, band, .. } in planned[..count] {
      leeway = max(interval.seconds / 10, 3)
      seconds = interval.seconds - leeway + rng.below(2 * leeway + 1)
      is_effort = interval.kind is :hard
      parts.push(
        List<Watts?>.filled(
          seconds,
          if is_effort { max(watts * power / 100, band.low) } else { watts },
        )
      )
    }

    starts = starts_of(parts)
    cool_down = List<Watts?>.filled(rng.below(2) * rng.below(900), 100)
    for at, finding in review_of(plan, parts.flat_map(part => part) + cool_down).findings {
      if finding.target.interval.kind is :easy { continue }
      expect finding.outcome == if at < count { :completed } else { :skipped }
      if at < count {
        expect finding.span is some(span)
          and span.from <= (starts[at] + starts[at + 1]) / 2 < span.to
      }
    }
  }
}

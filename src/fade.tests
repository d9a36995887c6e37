import random
import ./plans { easy_unders, three }
import ./riding {
  any_plan, jumbled_plan, lose_some, pause_some, random_plan, review_of, ride, ride_at_leisure,
  roughen,
}
import ./summaries { fade_line }

const at_threshold = "hard:3m@100 easy:2m@50 ".repeat(4)

// Takes the four efforts, each of which is followed by its rest.
fn fade_of(efforts: [Str]) -> Text {
  fade_line(at_threshold, efforts.map(effort => "{effort} 2m@100 ").join(""))
}

test "a rider who holds their power hasn't faded, even if it's under the target" {
  expect fade_of(["3m@200", "3m@200", "3m@200", "3m@192"]) == "fade none"
  expect fade_of(["3m@180", "3m@180", "3m@180", "3m@180"]) == "fade none"
}

expect fade_of(["3m@240", "3m@220", "3m@210", "3m@200"]) == "fade none"  // It's all on target.
expect fade_line("easy:10m@60", "5m@120 2m@80") == "fade none"

test "a fade begins with the first effort that the rider never recovers from" {
  expect fade_of(["3m@200", "3m@198", "3m@188", "3m@182"]) == "fade began interval=5 at=10:00"
  expect fade_of(["3m@200", "3m@170", "3m@200", "3m@170"]) == "fade began interval=7 at=15:00"
  expect fade_of(["3m@200", "3m@170", "1m@200", "3m@200"]) == "fade none"
}

fn fade_of_three(first: Str, second: Str, third: Str) -> Text {
  fade_line(three, "5m@110 {first} 2m@100 {second} 2m@100 {third} 5m@100")
}

test "an effort is measured against the rider's best so far, and not against a later one" {
  expect fade_of_three("3m@200", "3m@200", "90s@220") == "fade began interval=6 at=16:30"
  expect fade_of_three("3m@200", "3m@205", "135s@250 45s@208") == "fade none"
  expect fade_of_three("3m@200", "3m@220", "3m@200") == "fade began interval=6 at=15:00"
  expect fade_of_three("3m@220", "3m@200", "3m@200") == "fade began interval=4 at=10:00"
  expect fade_of_three("90s@220 90s@180", "3m@180", "3m@180") == "fade began interval=2 at=6:30"
}

test "that goes for an open ride too, and for one with a gap" {
  script = "3m@200 2m@100 3m@200 2m@100 90s@220 2m@100"
  expect fade_line(three, "5m@110 {script}", has_ended: false) == "fade began interval=6 at=16:30"
  expect fade_line(three, "1m@110 5s@? 235s@110 {script}") == "fade began interval=6 at=16:30"
}

test "an effort isn't dragged down by a weaker one that follows with no rest" {
  plan = "hard:3m@110 easy:2m@50 hard:3m@110 hard:3m@110 easy:2m@50"
  expect fade_line(plan, "3m@220 2m@100 3m@210 2m@205 2m@100") == "fade began interval=4 at=8:00"
}

test "a fade can begin partway through an effort" {
  expect fade_line("hard:20m@100", "12m@200 8m@170") == "fade began interval=1 at=12:00"
  expect fade_of(["3m@200", "3m@200", "3m@200", "175s@200 5s@160"]) == "fade none"
}

test "stopping short is fading" {
  expect fade_of(["3m@200", "3m@200", "2m@200", "3m@170"]) == "fade began interval=5 at=12:00"
  expect fade_of(["3m@200", "3m@200", "3m@200", "3m@100"]) == "fade began interval=7"
}

test "lost readings are never a fade, and can make one uncertain" {
  expect fade_of(["3m@200", "3m@200", "3m@200", "3m@?"]) == "fade unknown"
  expect fade_of(["3m@200", "3m@200", "3m@200", "2m@200 1m@?"]) == "fade unknown"
  expect fade_of(["3m@200", "3m@?", "3m@200", "3m@200"]) == "fade none"
  expect fade_of(["3m@200", "3m@?", "3m@170", "3m@170"]) == "fade possible interval=5 at=10:00"
  expect fade_of(["3m@200", "3m@200", "3m@170", "3m@?"]) == "fade possible interval=5 at=10:00"
}

test "a gap that hides a recovery isn't a fade" {
  expect fade_of(["3m@200", "3m@200", "3m@200", "130s@200 33s@172 17s@200"]) == "fade none"
  expect fade_of(["3m@200", "3m@200", "3m@200", "130s@200 33s@172 17s@?"])
    == "fade possible interval=7 at=16:58"
  expect fade_of(["3m@200", "3m@?", "3m@200", "130s@200 33s@172 17s@? 10m@100"])
    == "fade possible interval=7 at=16:58"
}

test "a gap that flatters the rider's best effort isn't a fade" {
  expect fade_of(["90s@200 90s@160", "3m@191", "3m@191", "3m@184"]) == "fade none"
  expect fade_of(["90s@200 90s@?", "3m@191", "3m@191", "3m@184"])
    == "fade possible interval=7 at=15:00"
}

test "a weak effort isn't a fade if a gap may hide a later one" {
  script = "3m@? 2m@100 3m@200 2m@100 3m@200 2m@100 3m@170 2m@100"
  expect fade_line(at_threshold, script) == "fade began interval=7 at=15:00"
  expect fade_line(at_threshold, "{script} 3m@?") == "fade possible interval=7 at=15:00"
  expect fade_line(at_threshold, script, has_ended: false) == "fade possible interval=5 at=15:00"

  // These efforts can't take earlier numbers, so the first is in the gap.
  plan = "hard:3m@150 easy:2m@50 {"hard:3m@100 easy:2m@50 ".repeat(3)}"
  expect fade_line(plan, script, has_ended: false) == "fade possible interval=7 at=15:00"
}

test "a gap that upsets which effort was skipped isn't a fade" {
  plan = "easy:10m@55 hard:30s@150 easy:1m@60 hard:30s@150 easy:5m@50"
  rest_of_ride = "358s@110 76s@120 30s@300 5m@100"
  expect fade_line(plan, "272s@110 {rest_of_ride}") == "fade none"
  expect fade_line(plan, "254s@110 18s@? {rest_of_ride}") == "fade possible interval=4"
}

test "a gap in the stop of a rider who sat out an effort isn't a fade" {
  plan = "easy:5m@55 hard:5m@130 hard:5m@90 easy:3m@50 hard:3m@100 easy:5m@50"
  (before, after) = ("5m@110 5m@244 319s@0", "131s@0 3m@188 1m@100")
  expect find(review_of(plan, ride("{before} 30s@0 {after}"))) == :steady
  expect find(review_of(plan, ride("{before} 30s@? {after}")))
    is not :began(Onset { is_certain: true, .. })
}

test "a gap that upsets which of several efforts was short isn't a fade" {
  (plan, before, lost, after) = each(
    (
      "easy:4m@55 {"hard:60s@105 hard:120s@90 ".repeat(2)}easy:4m@50",
      "530s@110 12s@210 13s@0 48s@210 120s@180 19s@210 202s@0 10s@210 38s@180 75s@0",
      "3s@0",
      "152s@0 66s@180 240s@100",
    ),
    (
      "easy:4m@55 {"hard:90s@105 hard:60s@90 ".repeat(2)}easy:4m@50",
      "403s@110 90s@210 60s@180 9s@210 34s@180",
      "9s@180",
      "17s@180 203s@100",
    ),
  )
  expect find(review_of(plan, ride("{before} {lost} {after}"))) == :steady
  expect find(review_of(plan, ride("{before} {ride(lost).size}s@? {after}")))
    is not :began(Onset { is_certain: true, .. })
}

test "a fade is still certain when lost readings have no bearing on it" {
  expect fade_of(["1m@200 30s@? 90s@200", "3m@200", "3m@?", "3m@200"]) == "fade none"
  expect fade_of(["1m@200 30s@? 90s@200", "3m@?", "3m@200", "1m@170 5s@? 115s@170"])
    == "fade began interval=7 at=15:00"
}

const over_unders = "easy:4m@55 {"hard:2m@105 hard:30s@90 ".repeat(7)}easy:4m@50"

fn fade_so_far(script: Str) -> Text { fade_line(over_unders, script, has_ended: false) }

test "a pause among over-unders isn't a fade, and doesn't hide one" {
  expect fade_so_far("267s@110 86s@210 151s@0 34s@210 30s@180 42s@210 54s@0") == "fade unknown"
  expect fade_so_far("267s@110 86s@210 151s@0 34s@210 30s@180 120s@196")
    == "fade possible interval=4 at=9:28"

  // This is nearer to the second effort's power, which may be running over.
  expect fade_so_far("267s@110 86s@210 151s@0 34s@210 30s@180 120s@186") == "fade unknown"
}

test "an under neither starts nor ends a fade" {
  plan = "easy:5m@55 {"hard:2m@120 easy:2m@105 ".repeat(2)}easy:5m@50"
  (ending, expected) = each(
    ("2m@240 2m@170", "fade none"),
    ("2m@240 1m@210", "fade none"),
    ("2m@240", "fade none"),
    ("90s@240 2m@210", "fade began interval=4 at=10:30"),
    ("2m@210 2m@210", "fade began interval=4 at=9:00"),
  )
  expect fade_line(plan, "5m@110 2m@240 2m@210 {ending} 5m@100") == expected

  // Nor is it the rider's best effort, which the others would be held to.
  expect find(review_of(plan, ride("5m@110 {"2m@220 2m@210 ".repeat(2)}5m@100"))) == :steady
}

test "noise that blends the overs with their unders isn't a fade, and doesn't hide one" {
  // These readings jump so much that all after the first over is one level, under 95% of an over's.
  (over, under) = ("1s@230 1s@190 ".repeat(30), "1s@210 1s@170 ".repeat(30))
  easy = "1s@115 1s@95 ".repeat(150)
  script = "{easy}1m@260 {under}{"{over}{under}".repeat(2)}{easy}"
  expect find(review_of(easy_unders, ride(script))) == :steady

  for seed in 0..20 {
    held = roughen(ride("5m@110 {"1m@210 1m@190 ".repeat(3)}5m@100"), u64(seed))
    found = review_of(easy_unders, held)
    expect found.findings.all(finding => finding.outcome is :completed) and find(found) == :steady

    tiring = roughen(ride("5m@110 {"1m@210 1m@190 ".repeat(2)}2m@175 5m@100"), u64(seed))
    expect find(review_of(easy_unders, tiring)) is :began(Onset { interval: 5, .. })
  }
}

test "a brief effort that's blended with the one before isn't a fade" {
  expect find(review_of("hard:30s@95 hard:5s@110", ride("30s@190 5s@220"))) == :steady
}

test "a reading lost in a pause doesn't make a fade begin for a rider who held everything" {
  plan = "hard:8s@80 easy:60s@77 hard:45s@115 hard:5s@130"
  script = "2s@160 40s@0 6s@160 230s@154 32s@0 5s@? 157s@0 58s@154 45s@230 5s@260"
  expect find(review_of(plan, ride(script))) is not :began(Onset { is_certain: true, .. })
}

test "a rider who holds every effort doesn't fade, whatever the plan, the pauses and the losses" (
  seed: u64,
) {
  var rng = random.new(seed)
  plan = if rng.below(2) == 0 { any_plan(edit rng) } else { jumbled_plan(edit rng) }
  parts = ride_at_leisure(edit rng, plan)
  var whole = pause_some(edit rng, parts).flat_map(part => part)
  has_ended = rng.below(2) == 0
  if not has_ended { whole.truncate(1 + rng.below(whole.size)) }
  expect find(review_of(plan, whole, has_ended)) is not :began(_)
  expect find(review_of(plan, lose_some(edit rng, whole), has_ended))
    is not :began(Onset { is_certain: true, .. })
}

test "noise isn't a fade, and doesn't hide one" {
  seed = u64(each(0..20))
  expect find(review_of(at_threshold, roughen(ride("3m@200 2m@100 ".repeat(4)), seed))) == :steady

  sprints = roughen(ride("50s@100 10s@400 ".repeat(8)), seed)
  expect find(review_of("easy:50s@50 hard:10s@200 ".repeat(8), sprints)) == :steady

  tiring = ride("3m@200 2m@100 3m@200 2m@100 3m@180 2m@100 3m@170 2m@100")
  expect find(review_of(at_threshold, roughen(tiring, seed))) is :began(Onset { interval: 4, .. })
}

// The last effort is cut short, so the fade goes back to just after the latest one that was held.
test "whether an effort was held never depends on the power of a later one" (seed: u64) {
  var rng = random.new(seed), plan = "easy:4m@55 ", script = "4m@110 "
  seconds = 60 + 30 * rng.below(8)
  for _ in 0..=rng.below(4) {
    plan.add("hard:{seconds}s@110 ")
    script.add("{seconds}s@{200 + rng.below(25)} ")
    if rng.below(2) == 0 {
      plan.add("easy:2m@50 ")
      script.add("2m@100 ")
    }
  }

  plan.add("hard:{seconds}s@110 easy:4m@50")
  before_last = ride(script).size
  onsets = [180, 195, 205, 212, 220, 240].map(watts => {
    found = review_of(plan, ride("{script}{seconds / 2}s@{watts} 4m@100"))
    :began(Onset { second: some(second), .. }) = find(found) else panic("a short effort is a fade")
    min(second, before_last)
  })

  expect onsets.all(onset => onset == onsets[0])
}

test "losing readings never makes a fade begin, however uneven the efforts were" (seed: u64) {
  var rng = random.new(seed)
  plan = random_plan(edit rng, 1)
  var parts = ride_at_leisure(edit rng, plan)

  // The hard intervals are the odd ones. Each sags for a while, by up to 15%.
  for at in 1..parts.size by 2 {
    edit part = parts[at]
    from = rng.below(part.size)
    percent = 85 + rng.below(16)
    for second in from..from + rng.below(part.size - from + 1) {
      part[second] = part[second].map(watts => watts * percent / 100)
    }
  }

  whole = parts.flat_map(part => part)
  if find(review_of(plan, whole)) is :began(_) { return }

  // Besides gaps anywhere, lose the end of the last effort, where a recovery would be.
  end = whole.size - parts[parts.size - 1].size
  for seconds in [0, 3, 8, 15] {
    var readings = lose_some(edit rng, whole)
    for second in end - seconds..end { readings[second] = none }
    expect find(review_of(plan, readings)) is not :began(Onset { is_certain: true, .. })
  }
}

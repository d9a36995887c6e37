import random
import ./plans { easy_unders, three, two }
import ./report
import ./riding { review_of, ride }
import ./units

fn report_of(plan: Str, script: Str, has_ended: Bool = true) -> Text {
  report.lines("two", review_of(plan, ride(script), has_ended)).join("\n")
}

fn line_for(number: Int, text: Str) -> Text {
  text.lines().first_where(line => line.starts_with("{number} ")) else panic("no such interval")
}

// Reports on a ride that keeps to `two`, apart from its rest.
fn resting(script: Str) -> Text { report_of(two, "5m@110 3m@220 {script} 3m@220 5m@100") }

test "a rider who stands still for her whole rest has completed it" {
  expect resting("2m@0") == """
    workout two fitness=200W ride=18:00 ended
    1 easy completed plan=5:00@110W at=0:00-5:00 ridden=5:00@110W
    2 hard completed plan=3:00@220W at=5:00-8:00 ridden=3:00@220W
    3 easy completed plan=2:00@100W rested=2:00
    pause at=8:00-10:00
    4 hard completed plan=3:00@220W at=10:00-13:00 ridden=3:00@220W
    5 easy completed plan=5:00@100W at=13:00-18:00 ridden=5:00@100W
    fade none
    """
  expect resting("2m@20").contains(" rested=2:00\nextra at=8:00-10:00 ridden=2:00@20W\n")
}

fn rest_line(script: Str) -> Text { line_for(3, resting(script)) }

test rest_line {
  // Other ways to take the whole rest.
  "2m@20"       => "3 easy completed plan=2:00@100W rested=2:00"
  "6m@0"        => "3 easy completed plan=2:00@100W rested=6:00"
  "2m@100 1m@0" => "3 easy completed plan=2:00@100W at=8:00-10:00 ridden=2:00@100W"

  // The edges.
  "108s@0"      => "3 easy completed plan=2:00@100W rested=1:48"
  "107s@0"      => "3 easy shortened plan=2:00@100W rested=1:47"
  "20s@0"       => "3 easy shortened plan=2:00@100W rested=0:20"
  "19s@0"       => "3 easy skipped plan=2:00@100W rested=0:19"

  // Rests that really were short.
  "1m@220 1m@0" => "3 easy shortened plan=2:00@100W rested=1:00"
  "1m@161 1m@0" => "3 easy shortened plan=2:00@100W rested=1:00"
  "1m@100"      => "3 easy shortened plan=2:00@100W at=8:00-9:00 ridden=1:00@100W"
  ""            => "3 easy skipped plan=2:00@100W"
}

test "a stop in the middle of a rest is both paused and rested" {
  expect rest_line("45s@100 30s@0 45s@100")
    == "3 easy completed plan=2:00@100W at=8:00-10:00 ridden=1:30@100W paused=0:30 rested=2:00"
}

test "coasting doesn't shorten a brief rest" {
  text = report_of(
    "easy:5m@55 {"hard:30s@130 easy:30s@50 ".repeat(2)}hard:30s@130 easy:5m@50",
    "5m@110 30s@260 10s@0 20s@100 30s@260 30s@20 30s@260 5m@100",
  )
  expect text.count(" completed ") == 7
  expect line_for(3, text)
    == "3 easy completed plan=0:30@100W at=5:40-6:00 ridden=0:20@100W rested=0:30"
  expect line_for(5, text) == "5 easy completed plan=0:30@100W rested=0:30"
}

test "under way, a rest goes by the clock once the next effort has begun" {
  text = report_of(two, "5m@110 3m@220 30s@0 90s@100 1m@220", has_ended: false)
  expect line_for(3, text)
    == "3 easy completed plan=2:00@100W at=8:30-10:00 ridden=1:30@100W rested=2:00"
  expect text.contains("4 hard unknown ") and text.contains("5 easy unknown ")
}

test "a rest doesn't go by the clock unless both its efforts were matched" {
  script = "5m@110 3m@220 2m@0"
  expect line_for(3, report_of(two, script, has_ended: false)) == "3 easy unknown plan=2:00@100W"
  expect line_for(3, report_of(two, script)) == "3 easy skipped plan=2:00@100W"
  expect line_for(2, report_of("hard:30s@200 easy:2m@50 hard:3m@100", "2m@0 3m@200"))
    == "2 easy skipped plan=2:00@100W"
}

test "the rests beside an effort that was sat out don't go by the clock" {
  expect report_of(three, "5m@110 3m@220 7m@0 3m@220 5m@100").contains("""
    3 easy skipped plan=2:00@100W
    4 hard skipped plan=3:00@220W
    5 easy skipped plan=2:00@100W
    pause at=8:00-15:00
    """)
}

test "warm-ups, cool-downs, unders and two easy intervals in a row aren't rests" {
  ends = report_of(two, "3m@110 2m@0 3m@220 2m@100 3m@220 1m@100 4m@0")
  expect ends.contains("1 easy shortened ") and ends.contains("5 easy shortened ")

  unders = report_of(easy_unders, "5m@110 1m@210 1m@0 1m@210 1m@190 1m@210 1m@190 5m@100")
  expect line_for(3, unders) == "3 easy skipped plan=1:00@190W"

  pair = report_of("hard:3m@110 easy:1m@50 easy:1m@40 hard:3m@110", "3m@220 2m@0 3m@220")
  expect pair.count(" easy skipped ") == 2
  expect not (ends + unders + pair).contains("rested")
}

test "an under is an effort, so a rest may follow one" {
  plan = "hard:1m@105 easy:1m@95 easy:2m@50 hard:1m@105"
  expect line_for(3, report_of(plan, "1m@210 1m@190 2m@0 1m@210"))
    == "3 easy completed plan=2:00@100W rested=2:00"
}

test "lost readings aren't rested, and leave a rest unknown if they could change its verdict" {
  (script, expected) = each(
    ("2m@?", "unknown plan=2:00@100W"),
    ("1m@0 1m@?", "unknown plan=2:00@100W rested=1:00"),
    ("54s@0 12s@? 54s@0", "completed plan=2:00@100W rested=1:48"),
    ("54s@0 1s@? 53s@0", "unknown plan=2:00@100W rested=1:47"),
    ("53s@0 1s@? 53s@0", "shortened plan=2:00@100W rested=1:46"),
    ("10s@0 1s@? 9s@0", "unknown plan=2:00@100W rested=0:19"),
    ("9s@0 1s@? 9s@0", "skipped plan=2:00@100W rested=0:18"),
    (
      "30s@100 20s@? 30s@100 40s@0",
      "unknown plan=2:00@100W at=8:00-9:20 ridden=1:00@100W unknown=0:20 rested=1:40",
    ),
  )
  expect rest_line(script) == "3 easy {expected}"
}

test "easing off is rested, even if those seconds are taken for part of the effort's stretch" {
  expect rest_line("1s@150 107s@0") == "3 easy completed plan=2:00@100W rested=1:48"

  plan = "easy:5m@55 hard:30s@100 easy:10s@80 hard:30s@100"
  text = report_of(plan, "5m@110 {each(30, 35)}s@200 4s@178 6s@0 30s@200")
  expect line_for(3, text) == "3 easy completed plan=0:10@160W rested=0:10"
}

test "unsteady riding is too hard or not as a whole, and not reading by reading" {
  expect rest_line("1s@180 {"1s@150 1s@180 ".repeat(60)}") == "3 easy skipped plan=2:00@100W"
  expect rest_line("30s@0 {"1s@130 1s@170 ".repeat(45)}")
    == "3 easy completed plan=2:00@100W at=8:30-10:00 ridden=1:30@150W rested=2:00"
}

// The second's level is over `limit`, with a reading that is too on each side of it in that spell.
fn is_in_hard_spell(found: Review, limit: Int, between: Span, second: Size) -> Bool {
  var from = second, to = second
  while to < between.to and found.levels[to] is :steady(watts) and watts > limit { to += 1 }
  while from > between.from and found.levels[from - 1] is :steady(watts) and watts > limit {
    from -= 1
  }

  readings = found.recording.readings
  readings[from..second + 1].any(reading => (reading else 0) > limit)
    and readings[second..to].any(reading => (reading else 0) > limit)
}

// A slow model, which returns an interval's verdict and any `rested` time in its line.
fn by_hand(found: Review, at: Size) -> (Outcome, Text?) {
  finding = found.findings[at]
  around = found.findings[max(at - 1, 0)..].first_items(3)
  [some(first), _, some(next)] = around.map(each => each.span) else return (finding.outcome, none)
  is_rest = around.map(each => each.target.interval.kind) == [:hard, :easy, :hard]
  if not is_rest or finding.outcome is :completed { return (finding.outcome, none) }

  between = Span { from: first.to, to: next.from }
  lost = found.recording.readings[first.to..next.from].count(reading => reading is none)
  var rested = next.from - first.to - lost
  for second in first.to..next.from {
    if is_in_hard_spell(found, finding.target.band.high, between, second) { rested -= 1 }
  }

  planned = finding.target.interval.seconds
  attempt = (planned / 4).clamp(3, 20)
  enough = max(min((9 * planned).ceil_div(10), planned - 3), 3)
  outcome: Outcome = if rested + lost >= enough {
    if rested >= enough { :completed } else { :unknown }
  } else if finding.outcome is :skipped and rested + lost >= attempt {
    if rested >= attempt { :shortened } else { :unknown }
  } else {
    finding.outcome
  }

  (outcome, if rested > finding.tally.ridden { units.clock_text(rested) } else { none })
}

test "any report's verdicts and rested times are those of a slow model" (seed: u64) {
  var rng = random.new(seed)
  plan = if rng.below(2) == 0 {
    riding.random_plan(edit rng, 1)
  } else {
    riding.jumbled_plan(edit rng)
  }

  found = review_of(plan, riding.rest_anyhow(edit rng, plan), has_ended: rng.below(2) == 0)
  text = report.lines("any", found).join("\n")
  for at in 0..found.findings.size {
    (outcome, rested) = by_hand(found, at)
    line = line_for(at + 1, text)
    expect line.words().get(2) == outcome.name
    expect line.cut_text(" rested=").1 == rested
  }
}

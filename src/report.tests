import random
import ./plans { easy_unders, four, three }
import ./riding { any_plan, jumbled_plan, review_of, ride, ride_anyhow }

fn report(plan: Str, script: Str, has_ended: Bool = true) -> Text {
  lines("hills", review_of(plan, ride(script), has_ended)).join("\n")
}

test "a report tells the ride in order" {
  script = "5m@110 1m@220 20s@0 10s@100 2m@222 3m@100 3m@? 2m@100 30s@0 2m@210 7m@100"
  expect report(four, script) == """
    workout hills fitness=200W ride=26:00 ended
    1 easy completed plan=5:00@110W at=0:00-5:00 ridden=5:00@110W
    2 hard completed plan=3:00@220W at=5:00-8:30 ridden=3:00@221W off-target=0:10 paused=0:20
    3 easy completed plan=2:00@100W at=8:30-10:30 ridden=2:00@100W
    4 hard unknown plan=3:00@220W
    extra at=10:30-14:30 ridden=1:00@100W unknown=3:00
    5 easy completed plan=2:00@100W at=14:30-16:30 ridden=2:00@100W
    pause at=16:30-17:00
    6 hard shortened plan=3:00@220W at=17:00-19:00 ridden=2:00@210W
    7 easy completed plan=2:00@100W at=19:00-21:00 ridden=2:00@100W
    8 hard skipped plan=3:00@220W
    9 easy completed plan=5:00@100W at=21:00-26:00 ridden=5:00@100W
    fade possible interval=6 at=19:00
    """
}

test "a rider who halves her last two efforts, and stands still for each rest, has faded" {
  script = "5m@110 3m@220 2m@0 90s@220 2m@0 90s@220 5m@100"
  expect report(three, script) == """
    workout hills fitness=200W ride=20:00 ended
    1 easy completed plan=5:00@110W at=0:00-5:00 ridden=5:00@110W
    2 hard completed plan=3:00@220W at=5:00-8:00 ridden=3:00@220W
    3 easy completed plan=2:00@100W rested=2:00
    pause at=8:00-10:00
    4 hard shortened plan=3:00@220W at=10:00-11:30 ridden=1:30@220W
    5 easy completed plan=2:00@100W rested=2:00
    pause at=11:30-13:30
    6 hard shortened plan=3:00@220W at=13:30-15:00 ridden=1:30@220W
    7 easy completed plan=5:00@100W at=15:00-20:00 ridden=5:00@100W
    fade began interval=4 at=11:30
    """
}

test "a rider who starts a rising workout too hard, and gives up, has skipped its last effort" {
  plan = "easy:10m@55 hard:10m@90 easy:5m@50 hard:10m@95 easy:5m@50 hard:10m@100 easy:5m@50"
  expect report(plan, "10m@110 10m@189 5m@100 10m@199 5m@100") == """
    workout hills fitness=200W ride=40:00 ended
    1 easy completed plan=10:00@110W at=0:00-10:00 ridden=10:00@110W
    2 hard completed plan=10:00@180W at=10:00-20:00 ridden=10:00@189W
    3 easy completed plan=5:00@100W at=20:00-25:00 ridden=5:00@100W
    4 hard completed plan=10:00@190W at=25:00-35:00 ridden=10:00@199W
    5 easy completed plan=5:00@100W at=35:00-40:00 ridden=5:00@100W
    6 hard skipped plan=10:00@200W
    7 easy skipped plan=5:00@100W
    fade began interval=6
    """
}

test "lost readings are always shown, and don't lower the average or count as a rest" {
  expect report("hard:1m@100 easy:1m@0", "1s@? 30s@200 2s@? 27s@200 20s@0 1m@?", has_ended: false)
    == """
      workout hills fitness=200W ride=2:20 open
      unknown at=0:00-0:01
      1 hard completed plan=1:00@200W at=0:01-1:00 ridden=0:57@200W unknown=0:02
      2 easy unknown plan=1:00@0W at=1:00-1:20 ridden=0:20@0W
      unknown at=1:20-2:20
      unknown at=2:20-?
      fade none
      """
}

test "an under is printed as easy, and wandering around its target brings no blame" {
  pair = "10s@222 10s@198 ".repeat(3) + "10s@202 10s@178 ".repeat(3)
  expect report(easy_unders, "5m@110 {pair.repeat(3)}5m@100") == """
    workout hills fitness=200W ride=16:00 ended
    1 easy completed plan=5:00@110W at=0:00-5:00 ridden=5:00@110W
    2 hard completed plan=1:00@210W at=5:00-6:00 ridden=1:00@210W
    3 easy completed plan=1:00@190W at=6:00-7:00 ridden=1:00@190W
    4 hard completed plan=1:00@210W at=7:00-8:00 ridden=1:00@210W
    5 easy completed plan=1:00@190W at=8:00-9:00 ridden=1:00@190W
    6 hard completed plan=1:00@210W at=9:00-10:00 ridden=1:00@210W
    7 easy completed plan=1:00@190W at=10:00-11:00 ridden=1:00@190W
    8 easy completed plan=5:00@100W at=11:00-16:00 ridden=5:00@100W
    fade none
    """
}

// Returns what follows `name=` in a line.
fn value_of(line: Str, name: Str) -> Str? { (try line.cut_text(" {name}=").1).cut(' ').0 }

fn seconds_in(clock: Str) -> Int {
  (minutes, some(seconds)) = clock.cut(':') else panic("a time has no colon")
  60 * units.parse_number(minutes) + units.parse_number(seconds)
}

fn duration_of(line: Str, name: Str) -> Int {
  seconds_in((value_of(line, name) else "0:00").cut('@').0)
}

test "read back from its text, any report is in order and accounts for every reading" (seed: u64) {
  var rng = random.new(seed)
  plan = if rng.below(2) == 0 { any_plan(edit rng) } else { jumbled_plan(edit rng) }
  readings = ride_anyhow(edit rng, plan)
  has_ended = rng.below(2) == 0
  text = lines("hills", review_of(plan, readings, has_ended))
  expect text.filter_map(line => line.cut(' ').0.to_int())
    == List.filled_by(plan.words().count(), at => at + 1)

  var end = 0, shown_as_unknown = 0, has_open_end = false
  for line in text[1..text.size - 1] {
    (first, some(last)) = (value_of(line, "at") else continue).cut('-') else panic("no dash")
    from = seconds_in(first)
    expect end <= from < end + 10 and not has_open_end
    if last == "?" {
      expect line.starts_with("unknown ") and from == readings.size
      has_open_end = true
      continue
    }

    end = seconds_in(last)
    covered = readings[from..end]
    unknown = if line.starts_with("unknown ") { covered.size } else { duration_of(line, "unknown") }
    paused = if line.starts_with("pause ") { covered.size } else { duration_of(line, "paused") }
    riding = duration_of(line, "ridden") + duration_of(line, "off-target")
    expect unknown == covered.count(reading => reading is none)
    expect unknown + paused + riding == covered.size

    // A pause counts as riding an interval whose target is 0.
    zeros = covered.count(reading => reading == 0)
    is_zero_interval = value_of(line, "plan") is some(target) and target.ends_with("@0W")
    expect paused == if is_zero_interval { 0 } else { zeros }
    shown_as_unknown += unknown
  }

  expect shown_as_unknown == readings.count(reading => reading is none)
  expect readings.size < end + 10 and has_open_end == not has_ended
}

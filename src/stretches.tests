import ./riding { ride, roughen }
import ./smoothing { Plateau }

const close_step = Step {
  before: Plateau { watts: 210, seconds: 30 },
  after: Plateau { watts: 190, seconds: 30 },
}

fn describe(script: Str) -> Text {
  divide(levels_of(ride(script))).map(stretch => stretch.text()).join(", ")
}

expect describe("") == ""
expect describe("2h@150") == "0:00-120:00 steady 150W"

expect describe("1m@100 5s@400 1m@100")
  == "0:00-1:00 steady 100W, 1:00-1:05 steady 400W, 1:05-2:05 steady 100W"

// Lost readings aren't a pause, even in the middle of one.
expect describe("10s@0 1s@? 10s@0") == "0:00-0:10 paused, 0:10-0:11 unknown, 0:11-0:21 paused"

// An effort keeps its level across a short break, and starts afresh after a longer one.
expect describe("10s@200 4s@? 10s@204")
  == "0:00-0:10 steady 202W, 0:10-0:14 unknown, 0:14-0:24 steady 202W"

expect describe("10s@200 5s@0 10s@204")
  == "0:00-0:10 steady 200W, 0:10-0:15 paused, 0:15-0:25 steady 204W"

test "noise doesn't hide a change of effort, or break up a steady one" {
  readings = roughen(ride("10m@120 3m@260 2m@100 90s@260 90s@220 5m@100"), u64(each(0..20)))
  seconds = levels_of(readings)
  for (second, watts) in [(300, 120), (606, 260), (774, 260), (786, 100), (930, 260), (1050, 220)] {
    :steady(level) = seconds[second] else panic("the rider was pedaling")
    expect (level - watts).abs() <= watts / 12
  }

  expect divide(seconds).size <= 14
}

test "stretches cover each second once, and say what its reading was" (readings: List<Watts?>) {
  var end = 0
  for stretch in divide(levels_of(readings)) {
    expect stretch.span.from == end and stretch.span.to > end
    end = stretch.span.to
    for reading in readings[stretch.span.from..end] {
      match stretch.level {
        :unknown => expect reading is none
        :paused => expect reading == 0
        :steady(level) => expect level > 0 and reading is some(watts) and watts > 0
      }
    }
  }

  expect end == readings.size
}

// The claim on `review` takes the smoothing's word for the levels, so these tie them to the
// readings.
test "a steady reading of any power is its own level" {
  expected: List<Step> = each([], [close_step])
  for watts in 1..=4_000 {
    expect levels_of([watts, watts], expected) == [:steady(watts), :steady(watts)]
  }
}

test "each level is the average of the readings that it stands for" (parts: List<(u8, Watts?)>) {
  var readings = List<Watts?>()
  for (seconds, reading) in parts.first_items(20) { readings.grow_by(1 + seconds % 16, reading) }
  smoothed = levels_of(readings, each([], [close_step]))
  for level in smoothed {
    :steady(watts) = level else continue
    covered = List
      .filled_by(readings.size, at => if smoothed[at] == level { readings[at] } else { none })
      .filter_map(reading => reading)
    expect 2 * (covered.sum() - watts * covered.size).abs() <= covered.size
  }
}

import ./plans { targets_of }

const no_ceiling = Int.max_value()

fn bands(plan: Str) -> List<(Int, Int)> {
  targets_of(plan).map(target => (target.band.low, target.band.high))
}

expect bands("easy:5m@70") == [(80, 200)]
expect bands("easy:5m@50 hard:20s@200") == [(40, 160), (280, no_ceiling)]

// A close rest leaves little room between the two kinds. One point closer, it's an under.
expect bands("easy:5m@50 hard:1m@105 easy:1m@89") == [(40, 155), (195, no_ceiling), (118, 194)]

expect bands("easy:5m@50 hard:1m@105 easy:1m@90")
  == [(40, 155), (156, no_ceiling), (141, no_ceiling)]

test "an effort is told apart from unlike ones that come later or just before" {
  plan = told_apart(targets_of("hard:1m@100 hard:1m@104 hard:1m@130 easy:1m@20 hard:1m@90"))
  expect plan.map(target => (target.band.low, target.band.high))
    == [(191, 230), (195, 234), (235, no_ceiling), (-20, 100), (126, no_ceiling)]
}

test "stopping counts as an easy interval only if its target is zero" {
  [spin, rest] = targets_of("easy:1m@20 easy:1m@0") else panic("there are two")
  expect spin.fit(:paused) == :paused and rest.fit(:paused) == :on_target
  expect spin.fit(:unknown) == :unknown and rest.fit(:unknown) == :unknown
}

test "an interval is completed a little short of its full time" {
  times = targets_of("hard:5s@200 hard:20s@150 hard:10m@100")
    .map(target => (target.seconds_to_attempt(), target.seconds_to_complete()))
  expect times == [(3, 3), (5, 17), (20, 540)]
}

test "riding exactly on target always counts" (workout: Workout, threshold: Threshold) {
  for target in for_rider(workout, threshold) { expect target.band.has(target.watts) }
}

const start = Start { day: Date { year: 2027, month: 1, day: 7 }, second: 18 * 3600 }

fn state_with_ann() -> State {
  var state = State {}
  state.add_rider("ann", "k".repeat(32))
  state
}

test "readings that never arrived leave holes, at either end too" {
  var state = state_with_ann()
  state.add_readings("ann", start, 4, [0, 210])
  state.add_readings("ann", start, 1, [200])
  expect state.recording("ann", start)
    == Recording { readings: [none, 200, none, none, 0, 210], has_ended: false }

  state.end_ride("ann", start, 7)
  expect state.recording("ann", start)
    == Recording { readings: [none, 200, none, none, 0, 210, none], has_ended: true }
}

test "a bike can't contradict what it has already said" {
  var state = state_with_ann()
  state.add_readings("ann", start, 0, [200, 210])
  expect state.add_readings("ann", start, 1, [211]) fails Rejection.conflict
  expect state.end_ride("ann", start, 1) fails Rejection.conflict

  state.end_ride("ann", start, 3)
  state.end_ride("ann", start, 3)
  expect state.end_ride("ann", start, 4) fails Rejection.conflict
  expect state.add_readings("ann", start, 2, [220, 230]) fails Rejection.conflict
  state.add_readings("ann", start, 2, [220])
  expect state.recording("ann", start).readings == [200, 210, 220]
}

test "a ride can last eight hours, and no longer" {
  var state = state_with_ann()
  expect state.add_readings("ann", start, 8 * 3600 - 1, [90, 90]) fails Rejection.bad
  state.add_readings("ann", start, 8 * 3600 - 1, [90])
  expect state.recording("ann", start).readings.size == 8 * 3600
}

test "batches in any order, repeated or overlapping, give the same ride" (batches: List<(u8, u8)>) {
  var state = state_with_ann(), expected = List<Watts?>()
  state.add_readings("ann", start, 0, [])
  for (first, count) in batches {
    state.add_readings("ann", start, first, List<Watts>.filled_by(count, i => 3 * (first + i)))
    expected.grow_to(Int(first) + count, none)
    for second in Int(first)..Int(first) + count { expected[second] = 3 * second }
  }

  expect state.recording("ann", start).readings == expected
}

// Begins the rider's nth ride, with one reading.
fn State.begin_ride(edit self, rider: Name, n: Int) {
  @add_readings(rider, Start { ..start, second: n }, 0, [100])
}

test "each new key has room for 20,000 rides, and the earlier ones stay" {
  var state = state_with_ann()
  state.add_rider("bo", "b".repeat(32))
  for first in [0, 20_000] {
    for n in first..first + 20_000 { state.begin_ride("ann", n) }
    expect state.begin_ride("ann", first + 20_000) fails Rejection.full

    // Adding to a saved ride never counts, and nor does what happens to another rider.
    state.add_readings("ann", Start { ..start, second: first / 20_000 }, 1, [110])
    state.begin_ride("bo", first)
    state.replace_key("bo", "c".repeat(32))
    expect state.end_ride("ann", Start { ..start, second: 86_399 }, 0) fails Rejection.full
    state.replace_key("ann", "{first}".pad_start(32))
  }

  state.begin_ride("ann", 40_000)
  for n in 0..=40_000 {
    expect state.recording("ann", Start { ..start, second: n }).readings[0] == 100
  }
}

test "the store's rule notices a reading that's changed or removed" {
  var before = state_with_ann()
  before.add_readings("ann", start, 0, [200])

  var added = copy before, changed = copy before, removed = copy before, other = Minute {}
  added.add_readings("ann", start, 1, [210])
  other.record(0, [201])
  changed.minutes.put(("ann", start, 0), other)
  removed.minutes.remove(("ann", start, 0))
  expect added.keeps_readings_of(before)
  expect not changed.keeps_readings_of(before) and not removed.keeps_readings_of(before)
}

test "the store's rule notices a ride that shrinks, goes, or changes after its end" {
  (was, now, is_allowed): (Ride, Ride?, Bool) = each(
    (Ride { seconds: 9 }, some(Ride { seconds: 10 }), true),
    (Ride { seconds: 9 }, some(Ride { seconds: 9, has_ended: true }), true),
    (Ride { seconds: 9 }, some(Ride { seconds: 8 }), false),
    (Ride { seconds: 9 }, some(Ride { seconds: 8, has_ended: true }), false),
    (Ride { seconds: 9 }, none, false),
    (Ride { seconds: 9, has_ended: true }, some(Ride { seconds: 9 }), false),
    (Ride { seconds: 9, has_ended: true }, some(Ride { seconds: 10, has_ended: true }), false),
  )
  var before = state_with_ann()
  before.rides.put(("ann", start), was)
  var after = copy before
  after.rides.remove(("ann", start))
  if now is some(ride) { after.rides.put(("ann", start), ride) }
  expect after.keeps_rides_of(before) == is_allowed
}

test "the store's rule notices a reading that's past its ride's end, or has no ride" {
  (rider, second, is_allowed): (Name, Int, Bool) =
    each(("ann", 69, true), ("ann", 70, false), ("ann", 120, false), ("bo", 0, false))
  var before = state_with_ann(), minute = Minute {}
  before.end_ride("ann", start, 70)
  var after = copy before
  minute.record(second % 60, [200])
  after.minutes.put((rider, start, second / 60), minute)
  expect after.adds_within_rides_to(before) == is_allowed
}

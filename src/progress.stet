// Decides whether a ride that's under way has kept to the plan, and how far it has got. It weighs
// nothing, so no accident of timing can count against a rider who has done everything so far.
import ./following { best_fit, is_in_full, keeps_to, time_in }
import ./rides { Watts }
import ./stretches { Effort }
import ./targets { Fit, Target }

// For this many seconds between two intervals, the power may fit neither.
const gear_change = 2

// An easy interval may go on for any time, but an effort that's much longer is some other effort.
spec fn is_within_time(target: Target, readings: [Watts?], from: Int, to: Int) -> Bool {
  if target.interval.kind is :easy { return true }
  0 <= from <= to <= readings.size
    and readings[from..to].count(reading => reading is not none and reading != 0)
      <= target.interval.seconds
}

// The ride's first `to` seconds could be the plan's first `count` intervals, in full and in order.
spec fn has_done(plan: [Target], count: Int, readings: [Watts?], to: Int) -> Bool {
  if count <= 0 or count > plan.size { return to == 0 }
  any from in 0..=to {
    has_done(plan, count - 1, readings, from)
      and is_in_full(plan[count - 1], readings, from, to)
      and is_within_time(plan[count - 1], readings, from, to)
  }
}

// The rider could have done every interval before this one, and be partway through it.
pub spec fn is_riding(plan: [Target], at: Int, readings: [Watts?]) -> Bool {
  0 <= at < plan.size and any from in 0..=readings.size {
    has_done(plan, at, readings, from)
      and keeps_to(plan[at], readings, from, readings.size)
      and is_within_time(plan[at], readings, from, readings.size)
  }
}

// Returns the fewest intervals that account for the ride, or none if it hasn't kept to the plan.
pub fn intervals_begun(plan: [Target], readings: [Watts?], efforts: [Effort]) -> Size? {
  claim every at in 0..plan.size {
    if is_riding(targets.told_apart(plan), at, readings) {
      result is some(begun) and begun <= at + 1
    }
  }

  distinct = targets.told_apart(plan)
  var can_start = List.filled_by(readings.size + 1, second => second == 0)
  for at, target in distinct {
    invariant can_start.size == readings.size + 1
    invariant every to in 0..=readings.size {
      if has_done(distinct, at, readings, to) { can_start[to] }
    }

    invariant every earlier in 0..at { not is_riding(distinct, earlier, readings) }

    allow_extra_rest(edit can_start, plan[at..], efforts)
    if can_start[readings.size] { return at }

    // Time that's let off one interval, or added to it, mustn't come out of the next.
    runs_into_next = plan.get(at + 1) is some(next) and target.band.has(next.watts)
    needed = if runs_into_next { target.interval.seconds } else { target.seconds_to_complete() }
    fits =
      List.filled_by(readings.size, second => best_fit(target, readings[second], efforts[second]))
    (is_done, is_under_way) = add_interval(target, needed, can_start, readings, fits)
    can_start = if runs_into_next {
      is_done
    } else {
      with_overrun(is_done, fits, longest(plan[at..]) - needed)
    }

    if is_under_way or can_start[readings.size] { return at + 1 }
  }

  if can_start.has(true) { plan.size } else { none }
}

// A rider may stop before any interval, and before an effort may ride too gently for any that's
// left.
fn allow_extra_rest(edit can_start: List<Bool>, left: [Target], efforts: [Effort]) {
  claim can_start.size == (old can_start).size
  claim every second, could in old can_start {
    if could { can_start[second] }
  }

  hard = left.filter(target => target.interval.kind is :hard)
  floor = if left[0].interval.kind is :hard {
    hard.min_by(target => target.band.low)?.band.low
  } else {
    none
  }

  for second, effort in efforts {
    is_rest = effort is not :steady(watts) or (floor is some(low) and watts < low)
    if can_start[second] and is_rest { can_start[second + 1] = true }
  }
}

// Returns when the interval could have been done by, and whether it could be under way at the end.
fn add_interval(
  target: Target,
  needed: Size,
  can_start: [Bool],
  readings: [Watts?],
  fits: [Fit],
) -> (List<Bool>, Bool) {
  require 0 < needed <= target.interval.seconds

  counted = running_count(readings.size, second => fits[second] is :on_target | :unknown)
  pedaled = running_count(readings.size, second => readings[second] is some(watts) and watts > 0)
  limit = if target.interval.kind is :hard { target.interval.seconds } else { readings.size }

  // An attempt can't begin before `earliest`. Of those that are long enough, `latest` is the
  // shortest.
  var is_done = List.filled(can_start.size, false), earliest = 0, latest = -1, from = 0
  for second, fit in fits {
    to = second + 1
    if fit is :off_target { earliest = to }
    while counted[to] - counted[from] >= needed {
      if can_start[from] { latest = from }
      from += 1
    }

    is_done[to] = latest >= earliest and pedaled[to] - pedaled[latest] <= limit
  }

  last = can_start.find_last_where(can => can) else -1
  (is_done, last >= earliest and pedaled[readings.size] - pedaled[last] <= limit)
}

fn running_count(seconds: Size, counts: fn(Size) -> Bool) -> List<Int> {
  var totals: List<Int> = [0]
  for second in 0..seconds { totals.push(totals[second] + Int(counts(second))) }
  totals
}

// The first of these intervals may run on for half as long again, or halfway to a longer effort.
fn longest(left: [Target]) -> Size {
  planned = left[0].interval.seconds
  var seconds = planned * 3 / 2
  for Target { interval, .. } in left {
    if interval.kind is :hard and interval.seconds > planned {
      seconds = min(seconds, (planned + interval.seconds) / 2)
    }
  }

  seconds
}

// Lets the rider carry on, without a break, for `overrun` seconds after the interval is first done.
fn with_overrun(is_done: [Bool], fits: [Fit], overrun: Size) -> List<Bool> {
  claim result.size == is_done.size
  claim every second, was in is_done {
    if was { result[second] }
  }

  var is_over = copy is_done, left = 0
  for second, fit in fits {
    if fit is :off_target | :paused { left = min(left, gear_change) }
    if is_done[second] { left = max(left, gear_change) }
    if left > 0 { (is_over[second + 1], left) = (true, left - 1) }
    if is_done[second + 1] and not is_done[second] { left = overrun }
  }

  is_over
}

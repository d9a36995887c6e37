// Decides whether a ride that's under way has kept to the plan, and how far it has got. It weighs
// nothing, so no accident of timing can count against a rider who has done everything so far.
import ./following { best_fit, is_in_full, keeps_to, time_in }
import ./rides { Watts }
import ./stretches { Effort }
import ./targets { Target }

// For this many seconds between two intervals, the power may fit neither.
const gear_change = 2

spec fn time_pedaled(readings: [Watts?], from: Int, to: Int) -> Int {
  if not (0 <= from <= to <= readings.size) { return 0 }
  readings[from..to].count(reading => reading is some(watts) and watts > 0)
}

// An interval may go on for any time, with pauses anywhere. But if the plan has a stop after an
// effort, then stopping and going on past the effort's time could be that stop and the next effort.
spec fn is_one_interval(plan: [Target], at: Int, readings: [Watts?], from: Int, to: Int) -> Bool {
  plan.get(at) is some(target)
    and (target.interval.kind is :easy
      or plan.get(at + 1)?.interval.percent != 0
      or time_pedaled(readings, from, to) <= target.interval.seconds
      or every second in from..to { readings.get(second) != some(some(0)) })
}

// The ride's first `to` seconds could be the plan's first `count` intervals, in full and in order.
spec fn has_done(plan: [Target], count: Int, readings: [Watts?], to: Int) -> Bool {
  if count <= 0 or count > plan.size { return to == 0 }
  any from in 0..=to {
    has_done(plan, count - 1, readings, from)
      and is_in_full(plan[count - 1], readings, from, to)
      and is_one_interval(plan, count - 1, readings, from, to)
  }
}

// The rider could have done every interval before this one, and be partway through it.
pub spec fn is_riding(plan: [Target], at: Int, readings: [Watts?]) -> Bool {
  0 <= at < plan.size and any from in 0..=readings.size {
    has_done(plan, at, readings, from)
      and keeps_to(plan[at], readings, from, readings.size)
      and is_one_interval(plan, at, readings, from, readings.size)
  }
}

spec fn is_within_time(target: Target, readings: [Watts?], from: Int, to: Int) -> Bool {
  target.interval.kind is :easy or time_pedaled(readings, from, to) <= target.interval.seconds
}

// Returns the fewest intervals that account for the ride, or none if it hasn't kept to the plan.
pub fn intervals_begun(plan: [Target], readings: [Watts?], efforts: [Effort]) -> Size? {
  claim every at in 0..plan.size {
    if is_riding(targets.told_apart(plan), at, readings) {
      result is some(begun) and begun <= at + 1
    }
  }

  begun_within(plan, targets.told_apart(plan), readings, efforts)
}

// Does the same with each interval's band taken from `distinct`. What counts as a rest between them
// still comes from `plan`.
pub fn begun_within(
  plan: [Target],
  distinct: [Target],
  readings: [Watts?],
  efforts: [Effort],
) -> Size? {
  require distinct.size == plan.size
  claim every at in 0..plan.size {
    if is_riding(distinct, at, readings) { result is some(begun) and begun <= at + 1 }
  }

  var can_start = List.filled_by(readings.size + 1, second => second == 0)
  for at, target in distinct {
    invariant every to in 0..=readings.size {
      if has_done(distinct, at, readings, to) { can_start[to] }
    }

    invariant every earlier in 0..at { not is_riding(distinct, earlier, readings) }

    allow_extra_rest(edit can_start, plan[at..], efforts)
    if can_start[readings.size] { return at }

    // Time that's let off one interval, or added to it, mustn't come out of the next.
    runs_into_next = plan.get(at + 1) is some(next) and target.band.has(next.watts)
    needed = if runs_into_next { target.interval.seconds } else { target.seconds_to_complete() }
    (is_done, is_under_way) = add_interval(target, needed, can_start, readings, efforts)
    can_start = if runs_into_next {
      is_done
    } else {
      with_overrun(is_done, target, efforts, longest(plan[at..]) - needed)
    }

    if is_under_way or can_start[readings.size] { return at + 1 }
  }

  if can_start.has(true) { plan.size } else { none }
}

// A rider may stop before any interval, and may ride gently before an effort.
fn allow_extra_rest(edit can_start: List<Bool>, left: [Target], efforts: [Effort]) {
  claim can_start.size == (old can_start).size
  claim every second, could in old can_start {
    if could { can_start[second] }
  }

  hard = left.filter(target => target.interval.kind is :hard)
  floor = if left[0].interval.kind is :hard {
    hard.min_by(target => target.band.low)?.band.low
  } else {
    none
  }

  for second, effort in efforts {
    is_rest = effort is not :steady(watts) or (floor is some(low) and watts < low)
    if can_start[second] and is_rest { can_start[second + 1] = true }
  }
}

// Returns when the interval could have been done by, and whether it could be under way at the end.
fn add_interval(
  target: Target,
  needed: Size,
  can_start: [Bool],
  readings: [Watts?],
  efforts: [Effort],
) -> (List<Bool>, Bool) {
  require can_start.size == readings.size + 1, 0 < needed <= target.interval.seconds
  claim result.0.size == can_start.size
  claim every to in 0..=readings.size {
    every from in 0..=to {
      if can_start[from]
          and is_in_full(target, readings, from, to)
          and is_within_time(target, readings, from, to) {
        result.0[to]
      }
    }
  }

  claim every from in 0..=readings.size {
    if can_start[from]
        and keeps_to(target, readings, from, readings.size)
        and is_within_time(target, readings, from, readings.size) {
      result.1
    }
  }

  fits =
    List.filled_by(readings.size, second => best_fit(target, readings[second], efforts[second]))
  counted = running_count(fits.map(fit => fit is :on_target | :unknown))
  pedaled = running_count(readings.map(reading => reading is some(watts) and watts > 0))
  is_easy = target.interval.kind is :easy

  // No attempt can begin before `earliest`, and `latest` begins the shortest that's long enough.
  var is_done = List.filled(can_start.size, false), earliest = 0, latest = -1, next = 0
  for second, fit in fits {
    invariant 0 <= next <= second and -1 <= latest < next and earliest >= 0
    invariant every from in 0..next {
      if can_start[from] { from <= latest }
    }

    invariant every from in 0..=second {
      counted[second] - counted[from] >= time_in(target, readings, from, second)
    }

    invariant every from in 0..=second {
      pedaled[second] - pedaled[from] == time_pedaled(readings, from, second)
    }

    invariant every from in 0..=second {
      if keeps_to(target, readings, from, second) { earliest <= from }
    }

    invariant every to in 0..=second {
      every from in 0..=to {
        if can_start[from]
            and is_in_full(target, readings, from, to)
            and is_within_time(target, readings, from, to) {
          is_done[to]
        }
      }
    }

    end = second + 1
    if fit is :off_target { earliest = end }
    while counted[end] - counted[next] >= needed {
      invariant 0 <= next <= end and -1 <= latest < next
      invariant every from in 0..next {
        if can_start[from] { from <= latest }
      }

      if can_start[next] { latest = next }
      next += 1
    }

    is_done[end] =
      latest >= earliest and (is_easy or pedaled[end] - pedaled[latest] <= target.interval.seconds)
  }

  last = can_start.find_last_where(can => can) else -1
  (
    is_done,
    last >= earliest
      and (is_easy or pedaled[readings.size] - pedaled[last] <= target.interval.seconds),
  )
}

// Returns how many of the first n are true, for each n.
fn running_count(flags: [Bool]) -> List<Size> {
  claim result.size == flags.size + 1
  claim every at, flag in flags { result[at + 1] == result[at] + Int(flag) }
  claim every to in 0..result.size {
    every from in 0..to { result[from] <= result[to] }
  }

  var totals: List<Size> = [0]
  for at, flag in flags { totals.push(totals[at] + Int(flag)) }
  totals
}

// The first of these intervals may run on for half as long again, or halfway to a longer effort.
fn longest(left: [Target]) -> Size {
  planned = left[0].interval.seconds
  var seconds = planned * 3 / 2
  for Target { interval, .. } in left {
    if interval.kind is :hard and interval.seconds > planned {
      seconds = min(seconds, (planned + interval.seconds) / 2)
    }
  }

  seconds
}

// Lets the rider carry on, without a break, for `overrun` seconds after the interval is first done.
fn with_overrun(is_done: [Bool], target: Target, efforts: [Effort], overrun: Size) -> List<Bool> {
  claim result.size == is_done.size
  claim every second, was in is_done {
    if was { result[second] }
  }

  var is_over = copy is_done, left = 0
  for second, effort in efforts {
    if target.fit(effort) is :off_target | :paused { left = min(left, gear_change) }
    if is_done[second] { left = max(left, gear_change) }
    if left > 0 { (is_over[second + 1], left) = (true, left - 1) }
    if is_done[second + 1] and not is_done[second] { left = overrun }
  }

  is_over
}

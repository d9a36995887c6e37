// Decides whether a ride that's under way has kept to the plan, and how far it has got. It weighs
// nothing, so no accident of timing can count against a rider who has done everything so far.
import ./rides { Watts }
import ./room_for_plan { best_fit, is_in_full, keeps_to, time_in }
import ./stretches { Level, Span }
import ./targets { Target, gear_change }

spec fn time_pedaled(readings: [Watts?], from: Int, to: Int) -> Int {
  if not (0 <= from <= to <= readings.size) { return 0 }
  readings[from..to].count(reading => reading is some(watts) and watts > 0)
}

spec fn has_pause(readings: [Watts?], from: Int, to: Int) -> Bool {
  any second in max(from, 0)..min(to, readings.size) { readings[second] == 0 }
}

// An interval may go on for any time, with pauses anywhere. But if a zero interval follows an
// effort, then pausing and going on past the effort's time could be that and the next effort.
spec fn is_one_interval(plan: [Target], at: Int, readings: [Watts?], from: Int, to: Int) -> Bool {
  plan.get(at) is some(target)
    and (target.interval.kind is :easy
      or plan.get(at + 1)?.interval.percent != 0
      or time_pedaled(readings, from, to) <= target.interval.seconds
      or not has_pause(readings, from, to))
}

// The ride's first `to` seconds could be the plan's first `count` intervals, in full and in order.
spec fn has_done(plan: [Target], count: Int, readings: [Watts?], to: Int) -> Bool {
  if count <= 0 or count > plan.size { return to == 0 }
  any from in 0..=to {
    has_done(plan, count - 1, readings, from)
      and is_in_full(plan[count - 1], readings, from, to)
      and is_one_interval(plan, count - 1, readings, from, to)
  }
}

// The rider could have done every interval before this one, and be partway through it.
pub spec fn is_riding(plan: [Target], at: Int, readings: [Watts?]) -> Bool {
  0 <= at < plan.size and any from in 0..=readings.size {
    has_done(plan, at, readings, from)
      and keeps_to(plan[at], readings, from, readings.size)
      and is_one_interval(plan, at, readings, from, readings.size)
  }
}

// Reads the ride as the fewest intervals that account for it, and returns the earliest second at
// which each could have begun. Returns none if the ride hasn't kept to the plan. Each interval's
// band is taken from `distinct`, but what counts as a rest between them comes from `plan`.
pub fn starts(
  plan: [Target],
  distinct: [Target],
  readings: [Watts?],
  levels: [Level],
) -> List<Size>? {
  require distinct.size == plan.size
  claim every at in 0..plan.size {
    if is_riding(distinct, at, readings) { result is some(begun) and begun.size <= at + 1 }
  }

  // A brief step can be blended into the level beside it, so the levels only get a say if the
  // readings won't do by themselves. An extra rest between like efforts is the last resort, or the
  // rest that's planned after them could always be taken for one.
  as_read = readings.map(reading => stretches.as_read(reading))
  starts_by(plan, distinct, readings, as_read, may_rest: false)
    else starts_by(plan, distinct, readings, levels, may_rest: false)
    else starts_by(plan, distinct, readings, levels, may_rest: true)
}

fn starts_by(
  plan: [Target],
  distinct: [Target],
  readings: [Watts?],
  levels: [Level],
  may_rest: Bool,  // Even between like efforts that are back to back.
) -> List<Size>? {
  require distinct.size == plan.size
  claim every at in 0..plan.size {
    if is_riding(distinct, at, readings) { result is some(begun) and begun.size <= at + 1 }
  }

  var can_start = List.filled_by(readings.size + 1, second => second == 0)
  var attempts = List<List<Span>>()
  for at in 0..distinct.size {
    invariant every to in 0..=readings.size {
      if has_done(distinct, at, readings, to) { can_start[to] }
    }

    invariant every earlier in 0..at { not is_riding(distinct, earlier, readings) }

    may_ride = may_rest or at == 0 or not runs_into_next(distinct, at - 1)
    allow_extra_rest(edit can_start, plan[at..], levels, may_ride)
    if can_start[readings.size] { return trace_back(attempts, readings.size) }

    Attempts { is_done, completed, latest } = attempts_at(distinct, at, can_start, readings, levels)
    if latest is some(from) { return trace_back(attempts, from) + [from] }
    attempts.push(completed)
    can_start = if runs_into_next(distinct, at) { is_done } else { with_gear_change(is_done) }
    if can_start[readings.size] { return trace_back(attempts, readings.size) }
  }

  if can_start.has(true) { trace_back(attempts, readings.size) } else { none }
}

// Returns when each interval began, given that they were all done by `end`.
fn trace_back(attempts: [List<Span>], end: Size) -> List<Size> {
  claim result.size == attempts.size

  var found = List<Size>.filled(attempts.size, 0), to = end
  for at, completed in reverse attempts {
    to = completed.last_where(attempt => attempt.to <= to)?.from
      else panic("an interval only begins once the one before is done")
    found[at] = to
  }

  found
}

// Time that's let off such an interval, or added to it, mustn't come out of the next.
fn runs_into_next(plan: [Target], at: Size) -> Bool {
  plan.get(at + 1) is some(next) and plan[at].band.has(next.watts)
}

// A rider may pause before any interval, and may ride gently before an effort.
fn allow_extra_rest(edit can_start: List<Bool>, left: [Target], levels: [Level], may_ride: Bool) {
  claim can_start.size == (old can_start).size
  claim every second, could in old can_start {
    if could { can_start[second] }
  }

  hard = left.filter(target => target.interval.kind is :hard)
  floor = if may_ride and left[0].interval.kind is :hard {
    hard.min_by(target => target.band.low)?.band.low
  } else {
    none
  }

  for second, level in levels {
    is_rest = level is not :steady(watts) or (floor is some(low) and watts < low)
    if can_start[second] and is_rest { can_start[second + 1] = true }
  }
}

// The ways in which one interval could have been ridden.
data Attempts {
  is_done: List<Bool>,    // Whether it could have been left, completed, at each second.
  completed: List<Span>,  // Each attempt that completed it, up to where it did.
  latest: Size?,          // When an attempt began, if one could still be going on.
}

fn attempts_at(
  plan: [Target],
  at: Size,
  can_start: [Bool],
  readings: [Watts?],
  levels: [Level],
) -> Attempts {
  require at < plan.size, can_start.size == readings.size + 1
  claim result.is_done.size == can_start.size
  claim every to in 0..=readings.size {
    every from in 0..=to {
      if can_start[from]
          and is_in_full(plan[at], readings, from, to)
          and is_one_interval(plan, at, readings, from, to) {
        result.is_done[to]
      }
    }
  }

  claim every from in 0..readings.size {
    if can_start[from]
        and keeps_to(plan[at], readings, from, readings.size)
        and is_one_interval(plan, at, readings, from, readings.size) {
      result.latest is not none
    }
  }

  target = plan[at]
  needed = if runs_into_next(plan, at) {
    target.interval.seconds
  } else {
    target.seconds_to_complete()
  }

  planned_zeros = if target.interval.kind is :hard {
    zero_interval_at(plan, at + 1)?.seconds_to_complete()
  } else {
    none
  }

  var is_done = List.filled(can_start.size, false), completed = List<Span>()

  // The longest attempt that's unbroken has `ridden` seconds, and the shortest has `pedaled`.
  var began: Size? = none, ridden = 0, pedaled = 0, zeros = 0, has_rested = false
  for second, reading in readings {
    invariant is_done.size == can_start.size and ridden >= 0 and pedaled >= 0
    invariant every from in 0..second {
      if can_start[from]
          and keeps_to(target, readings, from, second)
          and is_one_interval(plan, at, readings, from, second) {
        began is not none and ridden >= time_in(target, readings, from, second)
      }
    }

    invariant every from in 0..second {
      if can_start[from] and began is not none {
        pedaled <= time_pedaled(readings, from, second)
          and (not has_rested or (planned_zeros is not none and has_pause(readings, from, second)))
      }
    }

    invariant every to in 0..=second {
      every from in 0..=to {
        if can_start[from]
            and is_in_full(target, readings, from, to)
            and is_one_interval(plan, at, readings, from, to) {
          is_done[to]
        }
      }
    }

    if can_start[second] {
      if began is none { (began, ridden) = (some(second), 0) }
      (pedaled, has_rested) = (0, false)
    }

    start = began else continue
    fit = best_fit(target, reading, levels[second])
    if fit is :on_target | :unknown { ridden += 1 }
    if reading is some(watts) and watts > 0 { pedaled += 1 }
    zeros = if reading == 0 { zeros + 1 } else { 0 }

    // An effort that's completed doesn't run on past the zero interval that's planned after it.
    if zeros == planned_zeros and ridden >= needed { has_rested = true }
    if fit is :off_target or (has_rested and pedaled > target.interval.seconds) {
      began = none
    } else if ridden >= needed {
      if completed.last()?.from != start { completed.push(Span { from: start, to: second + 1 }) }
      is_done[second + 1] = true
    }
  }

  Attempts { is_done, completed, latest: began }
}

// Returns the interval at that position, if its target is 0%.
pub fn zero_interval_at(plan: [Target], at: Size) -> Target? {
  target = try plan.get(at)
  if target.interval.percent == 0 { target } else { none }
}

// Lets the next interval begin a moment after this one is done.
fn with_gear_change(is_done: [Bool]) -> List<Bool> {
  claim result.size == is_done.size
  claim every second, was in is_done {
    if was { result[second] }
  }

  var is_over = copy is_done, left = 0
  for second, was in is_done {
    if was { left = gear_change } else if left > 0 { (is_over[second], left) = (true, left - 1) }
  }

  is_over
}

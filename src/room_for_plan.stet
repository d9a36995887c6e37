// Decides whether a ride with gaps has room for the whole plan. Unlike the alignment, it
// weighs nothing, so no accident of timing can count against a rider who did everything.
import ./rides { Watts }
import ./stretches { Level, Span }
import ./targets { Fit, Target }

// The reading is on target, or is lost and so could have been.
spec fn may_count(target: Target, reading: Watts?) -> Bool {
  watts = reading else return true
  if watts == 0 { target.interval.percent == 0 } else { target.band.has(watts) }
}

// The rider only rode the interval or paused.
pub spec fn keeps_to(target: Target, readings: [Watts?], from: Int, to: Int) -> Bool {
  0 <= from <= to <= readings.size
    and every second in from..to { readings[second] == 0 or may_count(target, readings[second]) }
}

pub spec fn time_in(target: Target, readings: [Watts?], from: Int, to: Int) -> Int {
  if not (0 <= from <= to <= readings.size) { return 0 }
  readings[from..to].count(reading => may_count(target, reading))
}

pub spec fn is_in_full(target: Target, readings: [Watts?], from: Int, to: Int) -> Bool {
  keeps_to(target, readings, from, to)
    and time_in(target, readings, from, to) >= target.interval.seconds
}

// The ride's first `to` seconds could be the plan's first `count` intervals, in full and in order.
pub spec fn follows(plan: [Target], count: Int, readings: [Watts?], to: Int) -> Bool {
  if count <= 0 or count > plan.size { return to == 0 }
  any from in 0..=to {
    follows(plan, count - 1, readings, from) and is_in_full(plan[count - 1], readings, from, to)
  }
}

// The second's reading could count for the interval, or else its level does.
spec fn may_be(target: Target, reading: Watts?, level: Level) -> Bool {
  may_count(target, reading) or (reading != 0 and target.fit(level) is :on_target)
}

// The seconds `from..to` could be one attempt at the interval, of at least this many seconds.
spec fn may_hold(
  target: Target,
  seconds: Int,
  readings: [Watts?],
  levels: [Level],
  from: Int,
  to: Int,
) -> Bool {
  0 <= from <= to <= readings.size
    and readings.size == levels.size
    and range_list(from, to).count(second => may_be(target, readings[second], levels[second]))
      >= seconds
    and every second in from..to {
      readings[second] == 0 or may_be(target, readings[second], levels[second])
    }
}

// The ride's first `to` seconds have room for the whole time of the plan's first `count` intervals,
// in order, counting every lost reading and allowing anything between them.
pub spec fn has_room(
  plan: [Target],
  count: Int,
  readings: [Watts?],
  levels: [Level],
  to: Int,
) -> Bool {
  if count <= 0 or count > plan.size { return true }
  target = plan[count - 1]
  any end in 0..=to {
    any from in 0..=end {
      has_room(plan, count - 1, readings, levels, from)
        and may_hold(target, target.interval.seconds, readings, levels, from, end)
    }
  }
}

// How much room a ride has for the plan, counting its lost readings.
pub type Room =
  | too_little
  | to_complete  // Each interval could have been completed, or be still to come.
  | in_full      // Each could have been ridden for its whole time.

pub fn room(
  plan: [Target],
  readings: [Watts?],
  levels: [Level],
  spans: [Span?],
  has_ended: Bool,
) -> Room {
  claim if follows(plan, plan.size, readings, readings.size) { result is :in_full }
  claim if result is :in_full and stretches.are_true_to(levels, readings) {
    has_room(plan, plan.size, readings, levels, readings.size)
  }

  if not is_possible(plan, readings, levels, spans, has_ended, in_full: false) {
    return :too_little
  }

  if is_possible(plan, readings, levels, spans, has_ended: true, in_full: true) {
    :in_full
  } else {
    :to_complete
  }
}

// Other riding may come between intervals, but not an effort that `spans` gives to a hard one.
fn is_possible(
  plan: [Target],
  readings: [Watts?],
  levels: [Level],
  spans: [Span?],
  has_ended: Bool,
  in_full: Bool,
) -> Bool {
  claim if follows(plan, plan.size, readings, readings.size) { result }
  claim if result and has_ended and in_full and stretches.are_true_to(levels, readings) {
    has_room(plan, plan.size, readings, levels, readings.size)
  }

  var is_spare = List.filled(readings.size, true)
  for at, found in spans {
    if plan[at].interval.kind is :hard and found is some(span) {
      for second in span.from..span.to { is_spare[second] = false }
    }
  }

  // This says when the intervals so far could have been done by.
  first_effort = is_spare.find(false) else readings.size
  var is_done = List.filled_by(readings.size + 1, second => second <= first_effort)
  for at, target in plan {
    invariant every to in 0..=readings.size {
      if follows(plan, at, readings, to) { is_done[to] }
    }

    invariant every to in 0..=readings.size {
      if in_full and stretches.are_true_to(levels, readings) and is_done[to] {
        has_room(plan, at, readings, levels, to)
      }
    }

    needed = if in_full { target.interval.seconds } else { target.seconds_to_complete() }
    (is_next_done, is_under_way) = add_interval(target, needed, is_done, readings, levels, is_spare)
    if not has_ended and is_under_way { return true }
    is_done = is_next_done
  }

  is_done[readings.size]
}

// Returns when the interval could have been done by, and whether it could be under way at the end.
fn add_interval(
  target: Target,
  needed: Size,
  can_start: [Bool],
  readings: [Watts?],
  levels: [Level],
  is_spare: [Bool],
) -> (List<Bool>, Bool) {
  require can_start.size == readings.size + 1, needed <= target.interval.seconds
  claim result.0.size == can_start.size
  claim every to in 0..=readings.size {
    every from in 0..=to {
      if can_start[from] and is_in_full(target, readings, from, to) { result.0[to] }
    }
  }

  claim every to in 0..=readings.size {
    if stretches.are_true_to(levels, readings) and result.0[to] {
      any end in 0..=to {
        any from in 0..=end {
          can_start[from] and may_hold(target, needed, readings, levels, from, end)
        }
      }
    }
  }

  // `ridden` is the most that an unbroken attempt could have come to.
  var is_done = List.filled(can_start.size, false), ridden: Int? = none
  spec var began = 0
  for second, reading in readings {
    invariant every from in 0..second {
      if can_start[from] and keeps_to(target, readings, from, second) {
        ridden is some(seconds) and seconds >= time_in(target, readings, from, second)
      }
    }

    invariant every to in 0..=second {
      every from in 0..=to {
        if can_start[from] and is_in_full(target, readings, from, to) { is_done[to] }
      }
    }

    invariant if ridden is some(seconds) { seconds >= 0 }
    invariant if ridden is some(seconds) and stretches.are_true_to(levels, readings) {
      0 <= began <= second
        and can_start[began]
        and may_hold(target, seconds, readings, levels, began, second)
    }

    if can_start[second] and ridden is none {
      ridden = 0
      spec began = second
    }

    match best_fit(target, reading, levels[second]) {
      :on_target | :unknown => if ridden is some(seconds) { ridden = seconds + 1 }
      :paused => {}
      :off_target => ridden = none
    }

    is_done[second + 1] =
      (ridden is some(seconds) and seconds >= needed) or (is_done[second] and is_spare[second])
  }

  (is_done, ridden is not none or can_start[readings.size])
}

// A reading may be noisy, and a gap can leave too few readings to find their true level. So either
// will do.
pub fn best_fit(target: Target, reading: Watts?, level: Level) -> Fit {
  watts = reading else return :unknown
  if watts == 0 { return target.fit(:paused) }
  if target.band.has(watts) { :on_target } else { target.fit(level) }
}

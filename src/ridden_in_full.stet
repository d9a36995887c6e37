// Looks for the whole plan in a ride, with every interval in full and in order. Unlike the
// alignment, it weighs nothing and goes by the readings themselves, so it can't miss a short
// interval whose level was blended with its neighbor's.
import ./alignment
import ./rides { Watts }
import ./room_for_plan { is_in_full, keeps_to, time_in }
import ./stretches { Span }
import ./targets { Target }

// The ride's first `to` seconds hold the plan's first `count` intervals, in full and in order, with
// anything at all before, between and after them.
pub spec fn is_in(plan: [Target], count: Int, readings: [Watts?], to: Int) -> Bool {
  if count <= 0 or count > plan.size { return to >= 0 }
  any end in 0..=to {
    any from in 0..=end {
      is_in(plan, count - 1, readings, from) and is_in_full(plan[count - 1], readings, from, end)
    }
  }
}

// The span has the interval's whole time in readings that are on target.
spec fn is_filled(target: Target, readings: [Watts?], span: Span) -> Bool {
  span.to <= readings.size
    and readings[span.from..span.to].count(reading => counts_for(target, reading))
      >= target.interval.seconds
}

pub spec fn counts_for(target: Target, reading: Watts?) -> Bool {
  watts = reading else return false
  if watts == 0 { target.interval.percent == 0 } else { target.band.has(watts) }
}

// Returns the earliest span for each interval, or none if any interval isn't there in full. Other
// riding may come between the spans, and pauses may come anywhere.
pub fn find(plan: [Target], readings: [Watts?]) -> List<Span?>? {
  claim if not readings.has(none)
      and is_in(targets.told_apart(plan), plan.size, readings, readings.size) {
    result is not none
  }

  claim if result is some(spans) {
    spans.size == plan.size
      and alignment.in_order(spans)
      and every at, found in spans { found is some(span) and is_filled(plan[at], readings, span) }
  }

  distinct = targets.told_apart(plan)
  var spans = List<Span?>(), end = 0
  for at, target in distinct {
    invariant spans.size == at and alignment.in_order(spans)
    invariant every earlier, found in spans {
      found is some(span) and span.to <= end and is_filled(plan[earlier], readings, span)
    }

    invariant every to in 0..=readings.size {
      if not readings.has(none) and is_in(distinct, at, readings, to) { end <= to }
    }

    proof has_start(distinct, at + 1, readings)
    span = try first_in_full(target, readings, end)
    spans.push(span)
    end = span.to
  }

  spans
}

fn first_in_full(target: Target, readings: [Watts?], earliest: Size) -> Span? {
  require earliest <= readings.size
  claim if result is some(span) { earliest <= span.from and is_filled(target, readings, span) }
  claim every to in 0..=readings.size {
    every from in earliest..=to {
      if not readings.has(none) and is_in_full(target, readings, from, to) {
        result is some(span) and span.to <= to
      }
    }
  }

  var from = earliest, ridden = 0
  for second in earliest..readings.size {
    invariant earliest <= from <= second and 0 <= ridden < target.interval.seconds
    invariant ridden <= readings[from..second].count(reading => counts_for(target, reading))
    invariant every start in earliest..=second {
      if not readings.has(none) and keeps_to(target, readings, start, second) {
        time_in(target, readings, start, second) <= ridden
      }
    }

    if ridden == 0 { from = second }
    match target.fit(stretches.as_read(readings[second])) {
      :on_target => ridden += 1
      :paused | :unknown => {}
      :off_target => ridden = 0
    }

    if ridden == target.interval.seconds { return Span { from, to: second + 1 } }
  }

  none
}

// A ride that holds the whole plan holds the start of it.
proof fn has_start(plan: [Target], count: Int, readings: [Watts?]) {
  require 0 <= count <= plan.size
  claim if is_in(plan, plan.size, readings, readings.size) {
    is_in(plan, count, readings, readings.size)
  }

  decreases plan.size - count

  if count < plan.size { has_start(plan, count + 1, readings) }
}

// Says what it is to follow a plan, without looking at any alignment.
import ./rides { Watts }
import ./targets { Target }

// The reading is on target, or is lost and so could have been.
spec fn may_count(target: Target, reading: Watts?) -> Bool {
  watts = reading else return true
  if watts == 0 { target.interval.percent == 0 } else { target.band.has(watts) }
}

// The rider only rode the interval or paused, and rode it for its whole time or longer.
spec fn is_in_full(target: Target, readings: [Watts?], from: Int, to: Int) -> Bool {
  0 <= from <= to <= readings.size
    and (every second in from..to { readings[second] == 0 or may_count(target, readings[second]) })
    and readings[from..to].count(reading => may_count(target, reading)) >= target.interval.seconds
}

// The ride's first `to` seconds could be the plan's first `count` intervals, in full and in order.
pub spec fn follows(plan: [Target], count: Int, readings: [Watts?], to: Int) -> Bool {
  if count <= 0 or count > plan.size { return to == 0 }
  any from in 0..=to {
    follows(plan, count - 1, readings, from) and is_in_full(plan[count - 1], readings, from, to)
  }
}

// Decides whether a ride that's under way has kept to the plan, and how far it has got.
import ./following { is_in_full, keeps_to }
import ./rides { Watts }
import ./targets { Target }

// An easy interval may go on for any time, but an effort that's much longer is some other effort.
spec fn is_within_time(target: Target, readings: [Watts?], from: Int, to: Int) -> Bool {
  if target.interval.kind is :easy { return true }
  0 <= from <= to <= readings.size
    and readings[from..to].count(reading => reading is not none and reading != 0)
      <= target.interval.seconds
}

// The ride's first `to` seconds could be the plan's first `count` intervals, in full and in order.
spec fn has_done(plan: [Target], count: Int, readings: [Watts?], to: Int) -> Bool {
  if count <= 0 or count > plan.size { return to == 0 }
  any from in 0..=to {
    has_done(plan, count - 1, readings, from)
      and is_in_full(plan[count - 1], readings, from, to)
      and is_within_time(plan[count - 1], readings, from, to)
  }
}

// The rider could have done every interval before this one, and be partway through it.
pub spec fn is_riding(plan: [Target], at: Int, readings: [Watts?]) -> Bool {
  0 <= at < plan.size and any from in 0..=readings.size {
    has_done(plan, at, readings, from)
      and keeps_to(plan[at], readings, from, readings.size)
      and is_within_time(plan[at], readings, from, readings.size)
  }
}

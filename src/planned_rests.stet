// The rests that a plan has between its efforts, and what would stand in for one. A *stop* is time
// in which the rider doesn't pedal, or pedals too gently to count for the rest.
import ./rides { Watts }
import ./stretches { Level }
import ./targets { Target }

// The easy intervals between two efforts. There's usually just one.
pub type Rest { intervals: List<Target> }

// Returns none unless the interval is an effort, with a rest and then another effort after it.
pub fn rest_after(plan: [Target], at: Size) -> Rest? {
  if plan[at].interval.kind is :easy { return none }
  count = try plan[at + 1..].find_where(target => target.interval.kind is :hard)
  if count == 0 { none } else { Rest { intervals: plan[at + 1..at + 1 + count] } }
}

pub fn rest_before(plan: [Target], at: Size) -> Rest? {
  rest_after(plan, try plan[..at].find_last_where(target => target.interval.kind is :hard))
}

pub fn rests_in(plan: [Target]) -> List<Rest> {
  List.filled_by(plan.size, at => rest_after(plan, at)).filter_map(rest => rest)
}

pub fn Rest.seconds(self) -> Size { @intervals.sum(target => target.interval.seconds) }

pub fn Rest.is_completed_in(self, seconds: Size) -> Bool {
  seconds >= @intervals[0].seconds_to_complete()
}

// A break of this length is taken as the rest, even where the points would join the efforts on
// either side. So it has to complete the rest, where the hint in `scoring.resembles_rest` needs
// only half. Over twice the rest's time, it could as well be an interruption.
pub fn Rest.parts_efforts_in(self, seconds: Size) -> Bool {
  @is_completed_in(seconds) and seconds <= 2 * @seconds()
}

// A moment of coasting isn't enough.
pub fn Rest.has_stop(self, levels: [Level]) -> Bool {
  @intervals.any(target => {
    levels.count(level => is_too_gentle(level, target)) >= target.seconds_to_attempt()
  })
}

// Each interval gets its time in turn, and the last gets whatever is left.
pub fn Rest.pedal(self, edit levels: [Level]) {
  var from = 0
  for at, target in @intervals {
    is_last = at + 1 == @intervals.size
    to = if is_last { levels.size } else { min(from + target.interval.seconds, levels.size) }
    pedal(edit levels[from..to], target)
    from = to
  }
}

// Replaces the stops with riding at the target, unless no bike could report that.
pub fn pedal(edit levels: [Level], target: Target) {
  watts = Watts.of(target.watts) else return
  for edit level in levels {
    if is_too_gentle(level, target) { level = :steady(watts) }
  }
}

fn is_too_gentle(level: Level, target: Target) -> Bool {
  target.fit(level) is :paused or (level is :steady(watts) and watts < target.band.low)
}

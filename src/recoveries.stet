// Finds the breaks between a ride's efforts, and the rests that the plan has for them. A *stop* is
// time in which the rider doesn't pedal, or pedals too gently to count for the rest.
import ./alignment
import ./progress
import ./rides { Watts }
import ./stretches { Level, Span }
import ./targets { Target }
import ./turns

// The easy intervals between two efforts. There's usually just one.
pub type Rest { intervals: List<Target> }

// Returns none unless the interval is an effort, with a rest and then another effort after it.
pub fn rest_after(plan: [Target], at: Size) -> Rest? {
  if plan[at].interval.kind is :easy { return none }
  count = try plan[at + 1..].find_where(target => target.interval.kind is :hard)
  if count == 0 { none } else { Rest { intervals: plan[at + 1..at + 1 + count] } }
}

pub fn rest_before(plan: [Target], at: Size) -> Rest? {
  rest_after(plan, try plan[..at].find_last_where(target => target.interval.kind is :hard))
}

pub fn rests_in(plan: [Target]) -> List<Rest> {
  List.filled_by(plan.size, at => rest_after(plan, at)).filter_map(rest => rest)
}

pub fn Rest.seconds(self) -> Size { @intervals.sum(target => target.interval.seconds) }

pub fn Rest.is_completed_in(self, seconds: Size) -> Bool {
  seconds >= @intervals[0].seconds_to_complete()
}

pub fn Rest.could_last(self, seconds: Size) -> Bool {
  @is_completed_in(seconds) and seconds <= 2 * @seconds()
}

// A moment of coasting isn't enough.
pub fn Rest.has_stop(self, levels: [Level]) -> Bool {
  @intervals.any(target => {
    levels.count(level => is_too_gentle(level, target)) >= target.seconds_to_attempt()
  })
}

// Each interval gets its time in turn, and the last gets whatever is left.
pub fn Rest.pedal(self, edit levels: [Level]) {
  var from = 0
  for at, target in @intervals {
    is_last = at + 1 == @intervals.size
    to = if is_last { levels.size } else { min(from + target.interval.seconds, levels.size) }
    pedal(edit levels[from..to], target)
    from = to
  }
}

// Replaces the stops with riding at the target, unless no bike could report that.
pub fn pedal(edit levels: [Level], target: Target) {
  watts = Watts.of(target.watts) else return
  for edit level in levels {
    if is_too_gentle(level, target) { level = :steady(watts) }
  }
}

fn is_too_gentle(level: Level, target: Target) -> Bool {
  target.fit(level) is :paused or (level is :steady(watts) and watts < target.band.low)
}

// Says for each second whether it could count for some effort.
fn hard_seconds(plan: [Target], levels: [Level]) -> List<Bool> {
  floor = plan.filter(target => target.interval.kind is :hard).map(target => target.band.low).min()
  levels.map(level => level is :steady(watts) and floor is some(low) and watts >= low)
}

// Returns each unbroken run of riding that could count for some effort.
pub fn spells_of_effort(plan: [Target], levels: [Level]) -> List<Span> {
  is_hard = hard_seconds(plan, levels)
  var spells = List<Span>(), from = 0
  for second, is_in_spell in is_hard {
    if not is_in_spell {
      from = second + 1
    } else if is_hard.get(second + 1) != true {
      spells.push(Span { from, to: second + 1 })
    }
  }

  spells
}

pub fn breaks_between(spells: [Span]) -> List<Span> {
  var breaks = List<Span>()
  for at in 1..spells.size {
    breaks.push(Span { from: spells[at - 1].to, to: spells[at].from })
  }

  breaks
}

// The time between two matched efforts. If several rests are planned there, `rest` is the first.
pub data Recovery {
  rest: Rest,
  span: Span,
  seconds: Size,  // This leaves out any riding that could count for an effort.
  has_stop: Bool,
  follows_completed: Bool,  // The effort before it was completed.
}

pub fn Recovery.is_as_planned(self) -> Bool {
  (@seconds - @rest.seconds()).abs() <= targets.time_leeway(@rest.seconds())
}

// Whether the extra time does show a skipped effort is for the alignment to say.
pub fn Recovery.may_be_sat_out(self) -> Bool {
  @has_stop and @follows_completed and @seconds > @rest.seconds() + progress.gear_change
}

pub fn find(plan: [Target], levels: [Level], spans: [Span?]) -> List<Recovery> {
  is_hard = hard_seconds(plan, levels)
  matched = alignment.effort_spans(plan, spans)
  var found = List<Recovery>()
  for at, effort in matched {
    before = effort else continue
    from = before.to
    next = at + 1 + (matched[at + 1..].find_where(span => span is not none) else break)
    to = matched[next]?.from else panic("it was just found")
    rest = rests_in(plan[at..=next]).first() else continue
    found.push(Recovery {
      rest,
      span: Span { from, to },
      seconds: is_hard[from..to].count(is_in_spell => not is_in_spell),
      has_stop: rest.has_stop(levels[from..to]),
      follows_completed: turns.completes(before, plan[at], levels),
    })
  }

  found
}

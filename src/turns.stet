// Shares out riding that could be for either of two intervals in a row. The alignment's points
// favor whichever can take the most of it, but a rider comes to the earlier one first.
import ./alignment
import ./ridden_so_far
import ./scoring { closeness }
import ./stretches { Level, Span }
import ./targets { Target }

// Lets each interval that's short of time take it from the start of those that follow.
pub fn share_out(plan: [Target], levels: [Level], aligned: [Span?]) -> List<Span?> {
  claim result.size == aligned.size
  claim if alignment.in_order(aligned) { alignment.in_order(result) }

  var spans = copy aligned
  for at, target in plan {
    var shared = copy spans
    var may_take = time_so_far(plan, levels, spans, at) < target.seconds_to_complete()
    while may_take { may_take = take_from_next(edit shared, plan, levels, at) }
    if is_attempt(shared[at], target, levels) {
      spans = shared
    } else if spans[at] != aligned[at] {
      spans[at] = none  // An earlier interval has left it too little.
    }
  }

  spans
}

// Keeps the efforts of `spans`, and matches the easy intervals with the riding around them.
pub fn with_rests(plan: [Target], levels: [Level], spans: [Span?]) -> List<Span?> {
  claim result.size == plan.size and alignment.in_order(result)

  share_out(plan, levels, alignment.fit_rests(plan, levels, spans))
}

// Returns true if it took all of the next span, and so may go on to the one after.
fn take_from_next(edit spans: List<Span?>, plan: [Target], levels: [Level], at: Size) -> Bool {
  claim spans.size == (old spans).size
  claim if alignment.in_order(old spans) { alignment.in_order(spans) }

  next = at + 1 + (spans[at + 1..].find_where(span => span is not none) else return false)
  later = spans[next] else panic("it was just found")
  if not may_share(plan, spans, at, next) { return false }

  // Anything between the two shows where the first one ended, or may be another interval.
  own = spans[at] else Span { from: later.from, to: later.from }
  if own.to != later.from { return false }

  // A rest comes before any other easy riding, whatever its power.
  target = plan[at]
  is_rest = at > 0 and target.interval.kind is :easy and plan[at - 1].interval.kind is :hard
  rival = if is_rest { target } else { plan[next] }
  needed = target.interval.seconds - time_so_far(plan, levels, spans, at)
  to = later.from + seconds_for(target, rival, needed, levels[later.from..later.to])
  spans[at] = alignment.trim(Span { from: own.from, to }, target, levels)
  spans[next] = alignment.trim(Span { from: to, to: later.to }, plan[next], levels)
  to == later.to
}

// Counts the interval's own time, and the readings that were lost between it and the one before.
fn time_so_far(plan: [Target], levels: [Level], spans: [Span?], at: Size) -> Size {
  from = spans[at..].filter_map(span => span).first()?.from else levels.size
  since = if at == 0 { 0 } else { spans[at - 1]?.to else from }
  stretches.lost_in(levels[since..from]) + time_in(spans[at], plan[at], levels)
}

// The two have to be of one kind. If the first is missing, the rider has to have come to it, and
// not have left the plan for the second.
fn may_share(plan: [Target], spans: [Span?], at: Size, next: Size) -> Bool {
  kind = plan[at].interval.kind
  if spans[at] is not none { return plan[next].interval.kind == kind }
  (at == 0 or spans[at - 1] is not none)
    and plan[at..=next].all(target => target.interval.kind == kind)
}

// Counts the first seconds that suit `target` at least as well as `rival`, up to the time it needs.
fn seconds_for(target: Target, rival: Target, needed: Int, levels: [Level]) -> Size {
  claim result <= levels.size

  var time = 0
  for second, level in levels {
    fit = target.fit(level)
    suits_rival = level is :steady(watts) and closeness(rival, watts) > closeness(target, watts)
    if time >= needed or fit is :off_target or suits_rival { return second }
    if fit is not :paused { time += 1 }
  }

  levels.size
}

fn is_attempt(span: Span?, target: Target, levels: [Level]) -> Bool {
  time_in(span, target, levels) >= target.seconds_to_attempt()
}

fn time_in(found: Span?, target: Target, levels: [Level]) -> Size {
  span = found else return 0
  levels[span.from..span.to].count(level => target.fit(level) is :on_target | :unknown)
}

// Holds each interval of an open ride to its own turn, given the second at which each turn starts.
// Where the alignment has completed it in that turn, it stays. Nothing later is matched, apart from
// a zero interval, which a rider begins just by pausing.
pub fn keep_to(plan: [Target], levels: [Level], starts: [Size], aligned: [Span?]) -> List<Span?> {
  require starts.is_sorted()
  claim result.size == plan.size and alignment.in_order(result)
  claim every later in starts.size..plan.size {
    result[later] is none or (later == starts.size and plan[later].interval.percent == 0)
  }

  var spans = List<Span?>.filled(plan.size, none), end = levels.size
  for at, from in reverse starts {
    invariant at == starts.size or starts[at] <= end
    invariant every other, found in spans {
      if found is some(span) { at <= other < starts.size and end <= span.from }
    }

    first = first_seconds(plan[at], levels, from, end)
    began = first?.from else from
    is_in_turn = aligned[at] is some(span)
      and began <= span.from
      and span.to <= end
      and plan[at].is_completed_by(levels, span)
    spans[at] = if is_in_turn { aligned[at] } else { first }
    end = began
  }

  zero_interval = ridden_so_far.zero_interval_at(plan, starts.size) else return spans
  var done_at = 0
  if starts.size > 0 {
    last = spans[starts.size - 1] else return spans
    if not plan[starts.size - 1].is_completed_by(levels, last) { return spans }
    done_at = last.to
  }

  spans[starts.size] = first_seconds(zero_interval, levels, done_at, levels.size)
  spans
}

// Returns the first of the seconds `from..end` that are on target, up to the interval's time.
pub fn first_seconds(target: Target, levels: [Level], from: Size, end: Size) -> Span? {
  claim if result is some(span) { from <= span.from and span.to <= end }

  var to = from, ridden = 0
  while to < end and ridden < target.interval.seconds {
    if target.fit(levels[to]) is :on_target { ridden += 1 }
    to += 1
  }

  alignment.trim(Span { from, to }, target, levels)
}

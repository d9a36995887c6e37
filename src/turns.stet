// Shares out riding that could be for either of two intervals in a row. The alignment's points
// favor whichever can take the most of it, but a rider comes to the earlier one first.
import ./alignment
import ./scoring { closeness }
import ./stretches { Effort, Span }
import ./targets { Target }

// Lets each interval that's short of time take it from the start of the next one that was matched.
pub fn share_out(plan: [Target], efforts: [Effort], take spans: List<Span?>) -> List<Span?> {
  claim result.size == (old spans).size
  claim if alignment.in_order(old spans) { alignment.in_order(result) }

  for at, target in plan {
    next = at + 1 + (spans[at + 1..].find_where(span => span is not none) else break)
    later = spans[next] else panic("it was just found")
    if not may_share(plan, spans, at, next) { continue }

    // Anything between the two shows where the first one ended, or may be another interval.
    own = spans[at] else Span { from: later.from, to: later.from }
    if own.to != later.from { continue }

    // Readings that were lost just before it may be its own.
    since = if at == 0 { 0 } else { spans[at - 1]?.to else own.from }
    lost = efforts[since..own.from].count(effort => effort is :unknown)
    had = lost + time_in(target, efforts[own.from..later.from])
    if had >= target.seconds_to_complete() { continue }

    // A rest comes before any other easy riding, whatever its power.
    is_rest = at > 0 and target.interval.kind is :easy and plan[at - 1].interval.kind is :hard
    rival = if is_rest { target } else { plan[next] }
    taken = seconds_for(target, rival, target.interval.seconds - had, efforts[later.from..later.to])
    to = later.from + taken
    spans[at] = attempt_in(Span { from: own.from, to }, target, efforts) else continue
    spans[next] = attempt_in(Span { from: to, to: later.to }, plan[next], efforts)
  }

  spans
}

// The two have to be of one kind. If the first is missing, the rider has to have come to it, and
// not have left the plan for the second.
fn may_share(plan: [Target], spans: [Span?], at: Size, next: Size) -> Bool {
  kind = plan[at].interval.kind
  if spans[at] is not none { return plan[next].interval.kind == kind }
  (at == 0 or spans[at - 1] is not none)
    and plan[at..=next].all(target => target.interval.kind == kind)
}

// Counts the first seconds that suit `target` at least as well as `rival`, up to the time it needs.
fn seconds_for(target: Target, rival: Target, needed: Size, efforts: [Effort]) -> Size {
  claim result <= efforts.size

  var time = 0
  for second, effort in efforts {
    fit = target.fit(effort)
    suits_rival = effort is :steady(watts) and closeness(rival, watts) > closeness(target, watts)
    if time == needed or fit is :off_target or suits_rival { return second }
    if fit is not :paused { time += 1 }
  }

  efforts.size
}

// Returns the part of the span that's the interval's, or none if there's too little for an attempt.
fn attempt_in(span: Span, target: Target, efforts: [Effort]) -> Span? {
  claim if result is some(part) { span.from <= part.from and part.to <= span.to }

  if time_in(target, efforts[span.from..span.to]) < target.seconds_to_attempt() { return none }
  alignment.trim(span, target, efforts)
}

fn time_in(target: Target, efforts: [Effort]) -> Size {
  efforts.count(effort => target.fit(effort) is :on_target | :unknown)
}

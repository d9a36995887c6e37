// Decides what became of each planned interval. Only readings that arrived count in the rider's
// favor, and an interval is only held against them if lost readings couldn't change that.
import ./gaps
import ./review_spec { is_earned, is_fair, is_plainly_short, loses_at_most }
import ./stretches { Level, Span }
import ./targets { Target }

pub type Outcome = completed | shortened | skipped | unknown

// How the seconds of an interval's span were spent.
pub data Tally { ridden: Size = 0, off_target: Size = 0, paused: Size = 0, unknown: Size = 0 }

pub data Finding { target: Target, span: Span?, tally: Tally, outcome: Outcome }

// Why the ride as a whole may be let off an interval that seems short or missing. An ended ride
// with nothing lost has no excuse, since its spans show all that was ridden.
pub type Excuse =
  | no_excuse
  | room_to_complete   // With the lost readings, each interval could have been completed.
  | may_be_as_planned  // With any lost readings, it could be the whole plan, or all of it so far.

// A ride that has been aligned with its plan, which has a span for each interval.
pub data Aligned {
  plan: [Target],
  spans: List<Span?>,
  levels: List<Level>,
  has_ended: Bool,
  excuse: Excuse,
}

spec fn Aligned.loses_only_warm_up(self) -> Bool {
  @spans.size == @plan.size and every at, found in @spans {
    if @plan[at].interval.kind is :hard and found is some(span) {
      every second in span.from..@levels.size { @levels[second] is not :unknown }
    }
  }
}

spec fn Aligned.is_in_no_short_effort(self, at: Int) -> Bool {
  require 0 <= at < @plan.size and @spans.size == @plan.size

  every other in 0..@plan.size {
    if @is_seen_effort(other)
        and every between in min(at, other) + 1..max(at, other) { not @is_seen_effort(between) } {
      not @is_short_with_losses(other, @plan[at].seconds_to_complete())
    }
  }
}

pub fn Aligned.assess(self, at: Size) -> Finding {
  require @spans.size == @plan.size
  claim is_fair(result, @spans, at, @levels, @has_ended) and is_earned(result, @levels)
  claim if result.span is none and result.outcome is :skipped { @is_in_no_short_effort(at) }
  claim if gaps.has_room_for_both(@plan, @levels, @spans, at) {
    result.outcome is :completed | :unknown
  }

  claim result.tally == @tally(at)
  claim if @has_ended and @excuse is :no_excuse and not @levels.has(:unknown) {
    result.outcome is not :unknown
  }

  claim if @has_ended
      and @excuse is not :may_be_as_planned
      and is_plainly_short(result, @levels)
      and @loses_only_warm_up() {
    result.outcome is :shortened | :skipped
  }

  target = @plan[at]
  tally = @tally(at)
  lost = if @is_in_doubt(at) { none } else { @lost_around(at) }
  Finding { target, span: @spans[at], tally, outcome: judge(target, tally.ridden, lost) }
}

// Says whether the alignment may have given the interval less than its due.
fn Aligned.is_in_doubt(self, at: Size) -> Bool {
  if @excuse is :may_be_as_planned or @may_be_in_short_effort(at) { return true }
  if gaps.may_have_lent_time(@plan, @levels, @spans, at) { return true }

  // Room to complete every interval is a weaker excuse, since the tenth that's let off each of
  // several efforts in a row can make up another.
  if @is_plain_effort(at) { return false }

  // A short effort that took in the next interval's gap may have taken in this one's riding too.
  is_beside = @may_be_in_short_effort(at - 1) or @may_be_in_short_effort(at + 1)
  if @spans[at] is none and is_beside { return true }

  // If a gap hides the interval next to this one, nothing shows where this one really ended or
  // began.
  @excuse is :room_to_complete or @is_hidden(at - 1) or @is_hidden(at + 1)
}

// An effort that was seen is plain if no reading is lost between the efforts on either side, apart
// from in the warm-up. One that's missing is plain if too few are lost in all for an attempt at it.
fn Aligned.is_plain_effort(self, at: Size) -> Bool {
  claim if @plan[at].interval.kind is :hard and @spans[at] is not none and @loses_only_warm_up() {
    result
  }

  if @plan[at].interval.kind is :easy { return false }
  span = @spans[at] else return stretches.lost_in(@levels) < @plan[at].seconds_to_attempt()

  var from = span.from, to = @levels.size
  for other, found in @spans {
    invariant if @loses_only_warm_up() {
      every second in from..@levels.size { @levels[second] is not :unknown }
    }

    if @plan[other].interval.kind is :hard and found is some(effort) {
      if other < at { from = effort.to }
      if other > at { to = min(to, effort.from) }
    }
  }

  not @levels[from..to].has(:unknown)
}

fn Aligned.is_hidden(self, at: Int) -> Bool {
  target = @plan.get(at) else return false
  @spans[at] is none and judge(target, 0, @lost_around(at)) is :unknown
}

// The alignment stretches a short effort over a gap, to take in any like riding beyond it. So a
// missing interval may be in the readings that are lost from the effort on either side.
fn Aligned.may_be_in_short_effort(self, at: Int) -> Bool {
  require @spans.size == @plan.size
  claim if 0 <= at < @plan.size and @spans[at] is none and not result { @is_in_no_short_effort(at) }

  target = @plan.get(at) else return false
  if @spans[at] is not none { return false }
  var before: Size? = none, after: Size? = none
  for other in 0..@plan.size {
    invariant every earlier in 0..min(at, other) {
      if @is_seen_effort(earlier) { before is some(last) and earlier <= last }
    }

    invariant every later in at + 1..other {
      if @is_seen_effort(later) { after is some(first) and first <= later }
    }

    invariant before is not some(last) or (last < min(at, other) and @is_seen_effort(last))
    invariant after is not some(first) or (at < first < other and @is_seen_effort(first))

    if not @is_seen_effort(other) { continue }
    if other < at { before = other } else if after is none { after = other }
  }

  needed = target.seconds_to_complete()
  [before, after].any(effort => effort is some(other) and @is_short_with_losses(other, needed))
}

fn Aligned.is_seen_effort(self, at: Size) -> Bool {
  @plan[at].interval.kind is :hard and @spans[at] is not none
}

fn Aligned.is_short_with_losses(self, at: Size, lost: Size) -> Bool {
  tally = @tally(at)
  tally.ridden < @plan[at].seconds_to_complete() and tally.unknown >= lost
}

fn Aligned.tally(self, at: Size) -> Tally {
  span = @spans[at] else return Tally {}
  tally_of(@plan[at], @levels[span.from..span.to])
}

fn tally_of(target: Target, levels: [Level]) -> Tally {
  claim result.ridden == levels.count(level => target.fit(level) is :on_target)
  claim result.unknown == levels.count(level => level is :unknown)
  claim result.ridden + result.off_target + result.paused + result.unknown == levels.size

  var tally = Tally {}
  for level in levels {
    match target.fit(level) {
      :on_target => tally.ridden += 1
      :off_target => tally.off_target += 1
      :paused => tally.paused += 1
      :unknown => tally.unknown += 1
    }
  }

  tally
}

// Counts the lost seconds that the interval could have been ridden in, which are those between the
// intervals on either side. Returns none if it could be in the unheard rest of an open ride.
fn Aligned.lost_around(self, at: Size) -> Size? {
  claim if result is some(lost) { loses_at_most(lost, @spans, at, @levels, @has_ended) }
  claim if @has_ended {
    result is some(lost) and lost <= @levels.count(level => level is :unknown)
  }

  var from = 0, to: Size? = none
  for other, found in @spans {
    invariant from == 0 or any earlier in 0..min(at, other) { @spans[earlier]?.to == from }
    invariant to is none or any later in at + 1..other { @spans[later]?.from == to }

    span = found else continue

    if @spans[at] is none and not @is_landmark(@plan[other], span) { continue }
    if other < at { from = span.to }
    if other > at and to is none { to = span.from }
  }

  if to is none and not @has_ended { return none }
  stretches.lost_in(@levels[from..(to else @levels.size)])
}

// Only an effort that was seen whole shows where a missing interval belongs. One rest looks like
// another, and an effort that a gap cuts off could be part of a different one.
fn Aligned.is_landmark(self, target: Target, span: Span) -> Bool {
  if target.interval.kind is :easy { return false }
  touches_gap = @levels.get(span.from - 1) == :unknown or @levels.get(span.to) == :unknown
  not touches_gap or span.to - span.from >= target.seconds_to_complete()
}

// `lost` is how much more might have been ridden, or none if there's no telling.
fn judge(target: Target, ridden: Size, lost: Size?) -> Outcome {
  spec planned = target.interval.seconds

  // Only time that was seen to be ridden completes an interval, and all of its time always does.
  claim if result is :completed { 10 * ridden >= 9 * planned or ridden >= planned - 3 }
  claim if ridden >= planned { result is :completed }

  // It's never held against the rider if what was lost could have made up the time.
  claim if result is :shortened | :skipped { lost is some(seconds) and ridden + seconds < planned }
  claim if result is :skipped { ridden == 0 }

  // With nothing lost, there's always a verdict.
  claim if lost == 0 { result is not :unknown }

  if ridden >= target.seconds_to_complete() { return :completed }
  at_most = ridden + (lost else return :unknown)
  if ridden == 0 {
    if at_most < target.seconds_to_attempt() { :skipped } else { :unknown }
  } else {
    if at_most < target.seconds_to_complete() { :shortened } else { :unknown }
  }
}

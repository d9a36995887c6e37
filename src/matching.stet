// Decides which riding was for which interval. The alignment makes a first guess by points, and
// each later pass corrects one of its mistakes. These are the passes in order, and the rides
// they're for:
//
//   Pass                    Ended, nothing lost  Ended with gaps      Open
//   ridden_so_far.starts    -                    -                    always
//   alignment               always               always               always
//   gaps.place_missing      -                    always               always
//   turns.share_out         always               always               always
//   turns.keep_to           -                    -                    if it kept to the plan
//   stops_as_rests.realign  always               if lost in warm-up   -
//   ridden_in_full.find     always               -                    -
//   giving_up.realign       if not in full       -                    -
//   clear_still_to_come     -                    -                    always
import ./alignment
import ./gaps
import ./giving_up
import ./review_spec { is_enough }
import ./ridden_in_full
import ./ridden_so_far
import ./rides { Recording, Watts }
import ./room_for_plan { Room }
import ./stops_as_rests
import ./stretches { Level, Span }
import ./targets { Target }
import ./turns
import ./verdicts { Aligned, Excuse }

pub fn align(plan: [Target], recording: Recording) -> Aligned {
  Recording { readings, has_ended } = recording
  levels = stretches.levels_of(readings, targets.steps(plan))
  if not has_ended {
    align_under_way(plan, readings, levels)
  } else if readings.has(none) {
    align_with_gaps(plan, readings, levels)
  } else {
    align_all_heard(plan, readings, levels)
  }
}

// ## An ended ride with nothing lost

// Each interval has a span, with enough of its seconds on target.
spec fn has_enough_of_each(plan: [Target], levels: [Level], spans: [Span?]) -> Bool {
  spans.size == plan.size and every at, found in spans {
    found is some(span)
      and span.to <= levels.size
      and is_enough(
        plan[at],
        levels[span.from..span.to].count(level => plan[at].fit(level) is :on_target),
      )
  }
}

fn align_all_heard(plan: [Target], readings: [Watts?], take levels: List<Level>) -> Aligned {
  claim result.spans.size == plan.size and alignment.in_order(result.spans)
  claim if not readings.has(none)
      and ridden_in_full.is_in(targets.told_apart(plan), plan.size, readings, readings.size) {
    has_enough_of_each(plan, result.levels, result.spans)
  }

  var spans = alignment.align_ended(plan, levels)
  spans = turns.share_out(plan, levels, spans)
  spans = stops_as_rests.realign(plan, levels, spans)
  if ridden_in_full.find(plan, readings) is some(in_full) {
    // Nobody is blamed whose readings show the whole plan, whatever the levels made of them.
    if not completes_all(plan, levels, spans) { return at_face_value(plan, readings, in_full) }
  } else {
    spans = giving_up.realign(plan, readings, levels, spans) else spans
  }

  Aligned { plan, spans, levels, has_ended: true, excuse: :no_excuse }
}

fn completes_all(plan: [Target], levels: [Level], spans: [Span?]) -> Bool {
  claim if result and spans.size == plan.size { has_enough_of_each(plan, levels, spans) }

  for at, target in plan {
    span = spans[at] else return false
    if not target.is_completed_by(levels, span) { return false }
  }

  true
}

// Spans that were found in the readings themselves have to be judged by those, with no smoothing.
fn at_face_value(plan: [Target], readings: [Watts?], take spans: List<Span?>) -> Aligned {
  levels = readings.map(reading => stretches.as_read(reading))
  prove every at, found in spans {
    if at < plan.size and found is some(span) and span.to <= readings.size {
      levels[span.from..span.to].count(level => plan[at].fit(level) is :on_target)
        == readings[span.from..span.to].count(
          reading => ridden_in_full.counts_for(plan[at], reading)
        )
    }
  }

  Aligned { plan, spans, levels, has_ended: true, excuse: :no_excuse }
}

// ## An ended ride with gaps

fn align_with_gaps(plan: [Target], readings: [Watts?], take levels: List<Level>) -> Aligned {
  claim result.spans.size == plan.size and alignment.in_order(result.spans)

  var spans = alignment.align_ended(plan, levels)
  spans = gaps.place_missing(plan, levels, spans, has_ended: true)
  spans = turns.share_out(plan, levels, spans)

  // Here a stop only stands in for a rest if a few lost readings would otherwise hide a short
  // effort.
  if loses_few_in_warm_up(plan, levels, spans) {
    parted = stops_as_rests.realign(plan, levels, spans)
    if alignment.cut_short(plan, levels, parted) > alignment.cut_short(plan, levels, spans) {
      spans = parted
    }
  }

  excuse = excuse_for(room_for_plan.room(plan, readings, levels, spans, has_ended: true))
  Aligned { plan, spans, levels, has_ended: true, excuse }
}

// The lost readings all come before the first matched effort, and are too few to complete any.
fn loses_few_in_warm_up(plan: [Target], levels: [Level], spans: [Span?]) -> Bool {
  last_lost = levels.find_last_where(level => level is :unknown) else return true
  lost = stretches.lost_in(levels)
  alignment.effort_spans(plan, spans).all(found => found is not some(span) or last_lost < span.from)
    and plan.all(target => target.interval.kind is :easy or lost < target.seconds_to_complete())
}

table excuse_for(room: Room) -> Excuse {
  :too_little  => :no_excuse
  :to_complete => :room_to_complete
  :in_full     => :may_be_as_planned
}

// ## An open ride

fn align_under_way(plan: [Target], readings: [Watts?], take levels: List<Level>) -> Aligned {
  // The wider bands say how far the efforts can have got, even if the easy riding is loose.
  begun = ridden_so_far.starts(plan, targets.told_apart(plan), readings, levels)?.size
  starts = ridden_so_far.starts(plan, targets.at_own_power(plan), readings, levels)
  spans = align_so_far(plan, begun else plan.size, starts, levels)
  excuse: Excuse = if begun is not none or starts is not none {
    :may_be_as_planned
  } else if readings.has(none) {
    excuse_for(room_for_plan.room(plan, readings, levels, spans, has_ended: false))
  } else {
    :no_excuse
  }

  Aligned { plan, spans, levels, has_ended: false, excuse }
}

// Aligns an open ride, up to the first effort that isn't among the first `begun` intervals. If each
// interval so far was ridden at its own power, `starts` says when.
fn align_so_far(plan: [Target], begun: Size, starts: List<Size>?, levels: [Level]) -> List<Span?> {
  claim result.size == plan.size and alignment.in_order(result)
  claim every effort in begun..plan.size {
    if plan[effort].interval.kind is :hard {
      every later in effort..plan.size { result[later] is none }
    }
  }

  claim if starts is some(seconds) {
    every later in seconds.size..plan.size {
      result[later] is none or plan[later].interval.percent == 0
    }
  }

  claim every at in 0..plan.size {
    if plan[at].interval.kind is :hard and every later in at..plan.size {
      plan[later].interval.kind is :easy or result[later] is none
    } {
      every later in at..plan.size { result[later] is none }
    }
  }

  reached = plan[..next_effort(plan, begun)]

  // The ride goes on unheard, so an interval that has only just begun can still be matched.
  extended = levels + List<Level>.filled(targets.always_an_attempt, :unknown)
  var spans = alignment.align_open(reached, extended)
  spans = gaps.place_missing(reached, extended, spans, has_ended: false)
  spans = turns.share_out(reached, extended, spans)
  if starts is some(seconds) {
    spans = turns.keep_to(reached, levels, seconds.first_items(reached.size), spans)
  }

  clear_still_to_come(plan, edit spans)
  spans
}

// Leaves no span for the effort after the last one that was seen, or for anything later in the
// plan. The search's points already favor that, and this makes it certain.
fn clear_still_to_come(plan: [Target], edit spans: List<Span?>) {
  var seen_up_to = 0
  for at, span in spans {
    invariant seen_up_to == 0
      or (0 < seen_up_to <= at
        and plan[seen_up_to - 1].interval.kind is :hard
        and spans[seen_up_to - 1] is not none)

    if plan[at].interval.kind is :hard and span is not none { seen_up_to = at + 1 }
  }

  spans.truncate(next_effort(plan, seen_up_to))
  spans.grow_to(plan.size, none)
}

// Returns the position of the first hard interval at or after `from`, or else the plan's size.
fn next_effort(plan: [Target], from: Size) -> Size {
  offset = plan[from..].find_where(target => target.interval.kind is :hard) else return plan.size
  from + offset
}

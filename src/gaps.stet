// Puts missing hard intervals in the gaps that could hide them, or in the unheard rest of an open
// ride. The first alignment goes by timing, which can't settle what happens in either. So it only
// says which efforts were seen, and a second search numbers them.
import ./alignment { Place }
import ./review_spec
import ./scoring
import ./stretches { Level, Span }
import ./targets { Target, like_leeway }
import ./workouts { max_intervals }

// Each of these outweighs any number of the one before, and the first outweighs all the points that
// easy intervals can earn. So every effort that was seen stays matched, as many intervals as
// possible are still to come, as many of the others as possible are put in gaps, and as few efforts
// as possible change their numbers.
const same_number_points = alignment.kept_points
const hidden_points = same_number_points * (max_intervals + 1)
const to_come_points = hidden_points * (max_intervals + 1)
const seen_points = to_come_points * (max_intervals + 1)

// Easing off for fewer seconds than this is a lull in an effort, and not its end.
const lull_limit = 20

// An effort that was seen, and the hard interval that it was first matched with.
data Seen { at: Size, span: Span }

// An ended ride keeps its spans, unless renumbering the efforts lets more intervals be in gaps. In
// an open one, nothing is matched after an effort that's still to come.
pub fn place_missing(
  plan: [Target],
  levels: [Level],
  take spans: List<Span?>,
  has_ended: Bool,
) -> List<Span?> {
  claim if alignment.in_order(old spans) { alignment.in_order(result) }

  // An ended ride with nothing lost is left alone.
  claim if has_ended and not levels.has(:unknown) { result == old spans }

  var seen = List<Seen>()
  for at, found in spans {
    if plan[at].interval.kind is :hard and found is some(span) { seen.push(Seen { at, span }) }
  }

  missing = plan.count(target => target.interval.kind is :hard) - seen.size
  if has_ended and (missing == 0 or not levels.has(:unknown)) { return spans }

  // Nothing else can hide in an effort that was seen.
  var unclaimed = copy levels
  for Seen { span, .. } in seen {
    for second in span.from..span.to { unclaimed[second] = :paused }
  }

  end = levels.size
  placed = alignment.search(plan, levels, (scores, at) => {
    is_hard = plan[at].interval.kind is :hard
    if_to_come = scores[end] + if is_hard { to_come_points } else { 0 }
    var moves = if is_hard {
      places = seen_places(plan, at, levels, seen, has_ended) + hiding_places(plan, at, unclaimed)
      alignment.add_places(edit scores, places)
    } else {
      alignment.add_interval(edit scores, plan, at, levels)
    }

    // The unheard rest of an open ride has room for anything.
    if not has_ended and if_to_come > scores[end] {
      (scores[end], moves[end]) = (if_to_come, :skip_interval)
    }

    moves
  })

  if has_ended and seen.all(effort => placed[effort.at] == effort.span) { spans } else { placed }
}

fn seen_places(
  plan: [Target],
  at: Size,
  levels: [Level],
  seen: [Seen],
  has_ended: Bool,
) -> List<Place> {
  var places = List<Place>()
  for effort in seen {
    if effort.at == at {
      places.push(Place { span: effort.span, points: seen_points + same_number_points })
    } else if suits_as_well(plan[at], plan[effort.at], levels, effort.span, has_ended) {
      places.push(Place { span: effort.span, points: seen_points })
    }
  }

  places
}

// Says whether an effort is about as much like `target` as like the one that it was matched with.
fn suits_as_well(
  target: Target,
  matched: Target,
  levels: [Level],
  span: Span,
  has_ended: Bool,
) -> Bool {
  var ridden = 0, ridden_as_matched = 0, closeness_lost = 0
  for level in levels[span.from..span.to] {
    :steady(watts) = level else continue
    if matched.band.has(watts) { ridden_as_matched += 1 }
    if not target.band.has(watts) { continue }
    ridden += 1
    closeness_lost += scoring.closeness(matched, watts) - scoring.closeness(target, watts)
  }

  reach = with_gaps_at_ends(levels, span)
  lost = stretches.lost_in(levels[reach.from..reach.to])
  may_go_on = not has_ended and levels[span.to..].all(level => level is :unknown | :paused)
  would_fall_short = not may_go_on
    and ridden + lost < target.seconds_to_complete()
    and ridden_as_matched + lost >= matched.seconds_to_complete()
  time_taken = levels[span.from..span.to].count(level => target.fit(level) is :on_target | :unknown)
  would_run_over = time_taken > target.interval.seconds
  is_like_in_power = 2 * ridden > ridden_as_matched and closeness_lost <= like_leeway * ridden
  is_like_in_power and not would_fall_short and not would_run_over
}

// Two efforts are back to back. The first is on target for its whole time from where it began, and
// lost readings could then complete the second before any later interval.
pub spec fn has_room_for_both(plan: [Target], levels: [Level], spans: [Span?], at: Int) -> Bool {
  if not (0 <= at < plan.size - 1 and spans.size == plan.size) { return false }
  began = spans[at]?.from else return false
  done = began + plan[at].interval.seconds
  plan[at].interval.kind is :hard
    and plan[at + 1].interval.kind is :hard
    and any end in done..=levels.size {
      (every second in began..done { plan[at].fit(levels[second]) is :on_target })
        and is_room_for(done, end, at + 1, plan, levels, spans)
    }
}

spec fn is_room_for(
  from: Int,
  to: Int,
  at: Int,
  plan: [Target],
  levels: [Level],
  spans: [Span?],
) -> Bool {
  0 <= from <= to <= levels.size
    and 0 <= at < plan.size
    and (every later in at + 1..spans.size { spans[later] is not some(span) or to <= span.from })
    and levels[from..to].has(:unknown)
    and review_spec.is_enough(
      plan[at],
      levels[from..to].count(level => plan[at].fit(level) is :on_target | :unknown),
    )
}

// The alignment may give an effort's seconds to the one that's back to back with it, in place of
// readings that were lost from that one. That can pass along a block, if no level shows where each
// effort ended.
pub fn may_have_lent_time(plan: [Target], levels: [Level], spans: [Span?], at: Size) -> Bool {
  require spans.size == plan.size
  claim if has_room_for_both(plan, levels, spans, at) { result }
  claim if result {
    any other, found in spans {
      plan[other].interval.kind is :hard
        and found is some(span)
        and any second in span.from..levels.size { levels[second] is :unknown }
    }
  }

  if not is_back_to_back(plan, at) { return false }
  began = (spans[at] else spans[at + 1] else return false).from
  var from = began, first = at
  while is_back_to_back(plan, first) {
    invariant began <= from and at <= first
    invariant if has_room_for_both(plan, levels, spans, at) { first == at and from == began }

    from = whole_time_from(from, plan[first], levels, spans[first]) else return false
    if could_complete(from, first + 1, plan, levels, spans) { return true }
    end = spans[first]?.to else return false
    if levels.get(end - 1) != levels.get(end) { return false }
    first += 1
  }

  false
}

fn is_back_to_back(plan: [Target], at: Size) -> Bool {
  at + 1 < plan.size and plan[at].interval.kind is :hard and plan[at + 1].interval.kind is :hard
}

// Returns the second by which the effort's whole time was heard. Beyond its own span, anything more
// than a lull shows that it had ended.
fn whole_time_from(from: Size, target: Target, levels: [Level], own: Span?) -> Size? {
  claim if result is some(done) { from <= done <= levels.size }
  claim if from + target.interval.seconds <= levels.size
      and every second in from..from + target.interval.seconds {
        target.fit(levels[second]) is :on_target
      } {
    result == from + target.interval.seconds
  }

  var heard = 0, lull = 0
  for second in from..levels.size {
    invariant if every earlier in from..second { target.fit(levels[earlier]) is :on_target } {
      heard == second - from and lull == 0
    }

    match target.fit(levels[second]) {
      :on_target => heard += 1
      :off_target => if second >= (own?.to else from) { lull += 1 }
      :paused | :unknown => {}
    }

    if lull >= lull_limit { return none }
    if heard == target.interval.seconds { return second + 1 }
  }

  none
}

// Readings were lost between `from` and any later interval, and with them this one could be
// completed.
fn could_complete(from: Size, at: Size, plan: [Target], levels: [Level], spans: [Span?]) -> Bool {
  require at < plan.size and spans.size == plan.size
  claim every end in from..=levels.size {
    if is_room_for(from, end, at, plan, levels, spans) { result }
  }

  claim if result {
    any second in from..levels.size { levels[second] is :unknown }
  }

  to = spans[at + 1..].filter_map(span => span).first()?.from else levels.size
  if to < from { return false }
  left = levels[from..to]
  left.has(:unknown)
    and left.count(level => plan[at].fit(level) is :on_target | :unknown)
      >= plan[at].seconds_to_complete()
}

pub fn with_gaps_at_ends(levels: [Level], span: Span) -> Span {
  var from = span.from, to = span.to
  while levels.get(from - 1) == :unknown { from -= 1 }
  while levels.get(to) == :unknown { to += 1 }
  Span { from, to }
}

// Returns each span that's just long enough to complete the interval, and is all lost readings but
// for glimpses of its effort.
fn hiding_places(plan: [Target], at: Size, levels: [Level]) -> List<Place> {
  band = scoring.distinctive_band(plan, at)
  needed = plan[at].seconds_to_complete()
  var places = List<Place>(), earliest = 0, last_lost = -1
  for second, level in levels {
    match level {
      :unknown => last_lost = second
      :steady(watts) if band.has(watts) => {}
      else => earliest = second + 1
    }

    from = second + 1 - needed
    if earliest <= from <= last_lost {
      places.push(Place { span: Span { from, to: second + 1 }, points: hidden_points })
    }
  }

  places
}

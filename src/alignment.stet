// Finds where each of the plan's intervals was ridden, by dynamic programming over the intervals
// and the ride's seconds. A stretch may be shared out, since two easy intervals in a row look like
// one.
import ./scoring { Sheet }
import ./stretches { Level, Span }
import ./targets { Target }

// This outweighs all the points that easy intervals can earn.
pub const kept_points = 1_000_000_000

// A ride's last stretch may be a false start if it's too brief to be sure that it's an attempt.
const false_start_limit = targets.always_an_attempt

// When timing is ignored, this many seconds of a rest count, which is enough to part two efforts.
const untimed_rest = targets.always_an_attempt

// When timing is ignored, this many seconds of cool-down count. Any sprint is worth more.
const untimed_cool_down = 5

// The last step of the best way to align some intervals with some seconds.
pub type Move =
  | skip_interval
  | skip_second
  | ride(seconds: u16)  // The interval takes the last few seconds.

// Each span ends before any later one begins.
pub spec fn in_order(spans: [Span?]) -> Bool {
  every later in 0..spans.size {
    every earlier in 0..later {
      if spans[earlier] is some(first) and spans[later] is some(second) { first.to <= second.from }
    }
  }
}

// Returns a span for each interval, or none if it wasn't seen. A span begins and ends with seconds
// that were on target, and may have pauses, lost readings and other riding between them.
pub fn align(plan: [Target], levels: [Level]) -> List<Span?> {
  claim result.size == plan.size and in_order(result)
  claim every found in result {
    if found is some(span) { span.to <= levels.size }
  }

  search(plan, levels, (scores, at) => add_interval(edit scores, plan, at, levels))
}

// Aligns an ended ride. Points can be won at the cost of an effort that was ridden in
// full. So if one is missing, two other alignments get the chance to complete more.
pub fn align_ended(plan: [Target], levels: [Level]) -> List<Span?> {
  claim result.size == plan.size and in_order(result)

  var best = align(plan, levels)
  if missing(plan, best, plan.size) == 0 { return best }

  // An effort that was given up at once is no attempt, but its seconds can draw the others on.
  last = stretches.divide(levels).last()?.span else return best
  may_be_false_start = last.size() < false_start_limit
  if may_be_false_start {
    without = align(plan, levels[..last.from])
    if (completed(plan, levels, without), -passed_over(plan, without))
        > (completed(plan, levels, best), -passed_over(plan, best)) {
      best = without
    }
  }

  // Easy riding that's out of place can be worth more than a sprint in its way. But timing mustn't
  // give way just to split an effort that ran over, or to find a sprint in a false start.
  untimed = align_untimed(plan, levels)
  is_better = completed(plan, levels, untimed) > completed(plan, levels, best)
    and bouts(plan, levels, untimed) > bouts(plan, levels, best)
    and not (may_be_false_start and passed_over(plan, untimed) > passed_over(plan, best))
  if is_better { fit_rests(plan, levels, untimed) } else { best }
}

// Aligns an open ride. A long rest could pass there for later rests or the cool-down,
// and be worth more than the efforts that this displaces. So timing gives way if it leaves any out.
pub fn align_open(plan: [Target], levels: [Level]) -> List<Span?> {
  timed = align(plan, levels)
  if not timed.has(none) { return timed }
  untimed = align_untimed(plan, levels)
  (without_timing, with_timing) = (merit(plan, levels, untimed), merit(plan, levels, timed))
  is_better = if without_timing == with_timing {
    completed(plan, levels, untimed) > completed(plan, levels, timed)
      and passed_over(plan, untimed) <= passed_over(plan, timed)
  } else {
    without_timing > with_timing
  }

  if is_better { untimed } else { timed }
}

// Keeps each effort where it is, and aligns the easy intervals around them.
pub fn fit_rests(plan: [Target], levels: [Level], spans: [Span?]) -> List<Span?> {
  search(plan, levels, (scores, at) => {
    if plan[at].interval.kind is :easy { return add_interval(edit scores, plan, at, levels) }
    var places = List<Place>()
    if spans[at] is some(span) { places.push(Place { span, points: kept_points }) }
    add_places(edit scores, places)
  })
}

// Counts the efforts among the first `count` intervals that weren't matched.
fn missing(plan: [Target], spans: [Span?], count: Size) -> Size {
  List.filled_by(count, at => plan[at].interval.kind is :hard and spans[at] is none).count(it => it)
}

// Counts the efforts that are missing before the last one that was matched.
fn passed_over(plan: [Target], spans: [Span?]) -> Size {
  var reached = 0
  for at, target in plan {
    if target.interval.kind is :hard and spans[at] is not none { reached = at }
  }

  missing(plan, spans, reached)
}

// Counts the efforts that were matched, apart from those that run on from the one before.
fn bouts(plan: [Target], levels: [Level], spans: [Span?]) -> Size {
  var count = 0, last_end: Size? = none
  for at, target in plan {
    if target.interval.kind is :easy { continue }
    span = spans[at] else continue
    runs_on =
      last_end is some(end) and levels[end..span.from].all(level => target.fit(level) is :on_target)
    if not runs_on { count += 1 }
    last_end = span.to
  }

  count
}

// Counts the efforts that were matched for long enough.
pub fn completed(plan: [Target], levels: [Level], spans: [Span?]) -> Size {
  var count = 0
  for at, target in plan {
    if target.interval.kind is :hard and spans[at] is some(span) {
      if target.is_completed_by(levels, span) { count += 1 }
    }
  }

  count
}

// Counts the efforts that were matched, but not for long enough.
pub fn cut_short(plan: [Target], levels: [Level], spans: [Span?]) -> Size {
  effort_spans(plan, spans).count(span => span is not none) - completed(plan, levels, spans)
}

// Returns the spans, with none for each easy interval.
pub fn effort_spans(plan: [Target], spans: [Span?]) -> List<Span?> {
  List<Span?>.filled_by(plan.size, at => if plan[at].interval.kind is :hard {
    spans[at]
  } else {
    none
  })
}

// Ranks an alignment by the seconds of hard work that it matches, and then by how little it borrows
// of riding that's nearer to an easy target, such as a brisk warm-up.
fn merit(plan: [Target], levels: [Level], spans: [Span?]) -> (Int, Int) {
  var work = 0, borrowed = 0
  for at, target in plan {
    if target.interval.kind is :hard and spans[at] is some(span) {
      distinctive = Target { ..target, band: scoring.distinctive_band(plan, at) }
      seconds = distinctive.time_ridden(levels, span)
      work += seconds
      borrowed += target.time_ridden(levels, span) - seconds
    }
  }

  (work, -borrowed)
}

// A rest only counts for long enough to part two efforts, unless it could be taken for one.
fn align_untimed(plan: [Target], levels: [Level]) -> List<Span?> {
  hard = plan.filter(target => target.interval.kind is :hard)
  cool_down = scoring.cool_down_start(plan)
  var brief = copy plan
  for at, target in plan {
    if hard.any(other => other.band.has(target.watts)) { continue }
    longest = if at < cool_down { untimed_rest } else { untimed_cool_down }
    brief[at].interval.seconds = min(target.interval.seconds, longest)
  }

  search(plan, levels, (scores, at) => {
    scored = if plan[at].interval.kind is :easy { brief[..] } else { plan }
    add_interval(edit scores, scored, at, levels)
  })
}

// Finds the best alignment. `add` takes each interval in turn, as `add_interval` does.
pub fn search(
  plan: [Target],
  levels: [Level],
  add: fn(edit List<Int>, Size) -> List<Move>,
) -> List<Span?> {
  claim result.size == plan.size and in_order(result)
  claim every found in result {
    if found is some(span) { span.to <= levels.size }
  }

  cool_down = scoring.cool_down_start(plan)
  var scores = List.filled(levels.size + 1, 0), moves = List<List<Move>>()

  // A rider may give up on the efforts after the first interval, at no cost for all that's left
  // out. These have the best score for doing so by each second, and the number of intervals that
  // came before.
  var scores_on_leaving = copy scores, left_after = List.filled(scores.size, 0)
  for at in 0..cool_down {
    moves.push(add(edit scores, at))
    for second, score in scores {
      if at == 0 or score > scores_on_leaving[second] {
        (scores_on_leaving[second], left_after[second]) = (score, at + 1)
      }
    }
  }

  for at in cool_down..plan.size { moves.push(add(edit scores_on_leaving, at)) }

  var spans = List<Span?>.filled(plan.size, none), end = levels.size, reached = plan.size
  for at in reverse 0..plan.size {
    invariant every other, found in spans {
      if found is some(span) { other >= at and end <= span.from }
    }

    if at + 1 == cool_down { reached = left_after[end] }
    if at >= reached { continue }
    while moves[at][end] is :skip_second { end -= 1 }
    :ride(seconds) = moves[at][end] else continue
    spans[at] = trim(Span { from: end - seconds, to: end }, plan[at], levels)
    end -= seconds
  }

  spans
}

// A place where the interval could begin, and its score there less the sheet's running points.
data Opening { from: Size, score: Int }

// `scores[n]` is the best score for the ride's first n seconds. This updates them to allow one more
// interval, and returns the move that gives each. Ties go to earlier intervals and earlier seconds.
pub fn add_interval(
  edit scores: List<Int>,
  plan: [Target],
  at: Size,
  levels: [Level],
) -> List<Move> {
  add_sheet(edit scores, plan[at], scoring.sheet(plan, at, levels))
}

// Does what `add_interval` does, given how the interval would score.
pub fn add_sheet(edit scores: List<Int>, target: Target, sheet: Sheet) -> List<Move> {
  without = copy scores
  for second, cost in sheet.skip_cost { scores[second] -= cost }
  var moves = List<Move>.filled(scores.size, :skip_interval)

  // An interval that ends at `to` has to be long enough for an attempt, and no longer than planned.
  // These are the openings that allow that, best first, without those that a later one beats.
  var openings = Deque<Opening>(), from = 0
  for to in 1..scores.size {
    while sheet.progress[to] - sheet.progress[from] >= target.seconds_to_attempt() {
      score = without[from] - sheet.start_cost[from] - sheet.points[from]
      while openings.last() is some(last) and last.score < score { _ = openings.pop_back() }
      openings.push_back(Opening { from, score })
      from += 1
    }

    while openings.first() is some(first)
        and sheet.progress[to] - sheet.progress[first.from] > target.interval.seconds {
      _ = openings.pop_front()
    }

    if scores[to - 1] > scores[to] { (scores[to], moves[to]) = (scores[to - 1], :skip_second) }
    best = openings.first() else continue
    score = best.score + sheet.points[to] + sheet.end_bonus[to]
    if score > scores[to] {
      (scores[to], moves[to]) = (score, :ride(u16(to - best.from)))
    }
  }

  moves
}

// Somewhere that a hard interval could have been ridden.
pub data Place { span: Span, points: Int }

// Does what `add_interval` does, for an interval that can only be in one of `places`.
pub fn add_places(edit scores: List<Int>, places: [Place]) -> List<Move> {
  without = copy scores
  var moves = List<Move>.filled(scores.size, :skip_interval)
  for Place { span, points } in places {
    score = without[span.from] + points
    if score > scores[span.to] {
      (scores[span.to], moves[span.to]) = (score, :ride(u16(span.to - span.from)))
    }
  }

  for to in 1..scores.size {
    if scores[to - 1] > scores[to] { (scores[to], moves[to]) = (scores[to - 1], :skip_second) }
  }

  moves
}

// Lost readings help to place an interval, but at its ends nothing shows that they belong to it.
pub fn trim(span: Span, target: Target, levels: [Level]) -> Span? {
  covered = levels[span.from..span.to]
  first = try covered.find_where(level => target.fit(level) is :on_target)
  last = try covered.find_last_where(level => target.fit(level) is :on_target)
  Span { from: span.from + first, to: span.from + last + 1 }
}

// Turns a workout into watts for one rider, and says which levels count toward each interval. An
// *effort* is an interval that's judged as hard. A *zero interval* has a target of 0%, and is the
// only kind that a pause counts toward.
import ./fitness { Threshold, target_watts }
import ./smoothing { Plateau, Step }
import ./stretches { Level, Span }
import ./workouts { Interval, Kind, Workout }

// An easy interval may be ridden this far from its target, as a percentage of the rider's
// threshold.
const easy_leeway = 30

// Under this percentage of its target, riding doesn't count for an effort.
pub const hard_floor = 70

// An easy interval is an under if it directly follows an effort, and is at most this many
// percentage points below it.
const under_leeway = 15

// This many seconds are an attempt at any interval, however long.
pub const always_an_attempt = 20

// For this many seconds between two intervals, the power may fit neither.
pub const gear_change = 2

// Efforts are unlike if their power differs by more than this many percentage points.
pub const like_leeway = 5

// Watts, including both ends.
pub data Band { low: Int, high: Int }

pub fn Band.has(self, watts: Int) -> Bool { @low <= watts <= @high }

// Narrows the band of a target of `own` watts, so that it ends halfway to a target of `other`. The
// halfway point belongs to the lower of the two.
pub fn Band.end_halfway(edit self, own: Size, other: Size) {
  halfway = (own + other) / 2
  if other < own { @low = max(@low, halfway + 1) }
  if other > own { @high = min(@high, halfway) }
}

pub data Target {
  interval: Interval,  // As it's matched and judged, so an under is hard here.
  planned_kind: Kind,  // As the coach wrote it, which is what the report and the fade go by.
  watts: Size,
  band: Band,  // The levels that count as riding this interval.
}

pub fn Target.is_under(self) -> Bool { @interval.kind != @planned_kind }

// What one second is to an interval.
pub type Fit = on_target | off_target | paused | unknown

pub fn Target.fit(self, level: Level) -> Fit {
  claim (result is :unknown) == (level is :unknown)

  // A pause only counts for a zero interval, and riding only within the band.
  claim if level is :paused {
    result == if @interval.percent == 0 { :on_target } else { :paused }
  }

  claim if level is :steady(watts) {
    result == if @band.low <= watts <= @band.high { :on_target } else { :off_target }
  }

  match level {
    :unknown => :unknown
    :paused => if @interval.percent == 0 { :on_target } else { :paused }
    :steady(watts) => if @band.has(watts) { :on_target } else { :off_target }
  }
}

// Anything shorter is a surge or a lull, and not an attempt at the interval.
pub fn Target.seconds_to_attempt(self) -> Size {
  (@interval.seconds / 4).clamp(3, always_an_attempt)
}

// A rider needs a few seconds to get up to power, however short the interval is.
pub fn time_leeway(planned_seconds: Size) -> Size { max(planned_seconds / 10, 3) }

pub fn Target.seconds_to_complete(self) -> Size {
  max(@interval.seconds - time_leeway(@interval.seconds), @seconds_to_attempt())
}

pub fn Target.time_ridden(self, levels: [Level], span: Span) -> Size {
  levels[span.from..span.to].count(level => @fit(level) is :on_target)
}

pub fn Target.is_completed_by(self, levels: [Level], span: Span) -> Bool {
  @time_ridden(levels, span) >= @seconds_to_complete()
}

// The interval is hard, or is an under once the unders before it are taken to be hard.
spec fn is_judged_hard(planned: [Interval], at: Int) -> Bool {
  if not (0 <= at < planned.size) { return false }
  planned[at].kind is :hard
    or (at > 0
      and planned[at].percent >= planned[at - 1].percent - 15
      and is_judged_hard(planned, at - 1))
}

spec fn is_judged_as(judged: Interval, planned: [Interval], at: Int) -> Bool {
  0 <= at < planned.size
    and judged == Interval { ..planned[at], kind: judged.kind }
    and (judged.kind is :hard) == is_judged_hard(planned, at)
}

pub spec fn Target.is_for(self, workout: Workout, at: Int) -> Bool {
  is_judged_as(@interval, workout.intervals, at) and @planned_kind == workout.intervals[at].kind
}

pub fn for_rider(workout: Workout, threshold: Threshold) -> List<Target> {
  claim result.size == workout.intervals.size
  claim every at, target in result {
    target.is_for(workout, at) and target.watts == target_watts(threshold, target.interval.percent)
  }

  // Riding at just the target always counts, even where unlike efforts are told apart.
  claim every target in result { target.band.low <= target.watts <= target.band.high }

  intervals = with_hard_unders(workout.intervals)
  List.filled_by(intervals.size, at => Target {
    interval: intervals[at],
    planned_kind: workout.intervals[at].kind,
    watts: target_watts(threshold, intervals[at].percent),
    band: band(intervals, at, threshold),
  })
}

// An under is so close to its effort that noise would cross any line that was drawn between them.
// The verdicts have to be those of a plan in which it's hard, so it may have an under of its own.
fn with_hard_unders(planned: [Interval]) -> List<Interval> {
  claim result.size == planned.size
  claim every at, interval in result { is_judged_as(interval, planned, at) }

  var judged = List<Interval>()
  for interval in planned {
    is_under = judged.last() is some(before)
      and before.kind is :hard
      and before.percent - interval.percent <= under_leeway
    judged.push(if is_under { Interval { ..interval, kind: :hard } } else { interval })
  }

  judged
}

// Returns the change of level at the start and end of each effort.
pub fn steps(plan: [Target]) -> List<Step> {
  var found = List<Step>()
  for at in 1..plan.size {
    if plan[at - 1].interval.kind is :easy and plan[at].interval.kind is :easy { continue }
    found.push(Step { before: plan[at - 1].plateau(), after: plan[at].plateau() })
  }

  found
}

fn Target.plateau(self) -> Plateau { Plateau { watts: @watts, seconds: @interval.seconds } }

// A band ends halfway to the neighboring intervals of the other kind. So even if an easy interval
// is nearly as hard as an effort, riding one doesn't count as the other.
fn band(intervals: [Interval], at: Size, threshold: Threshold) -> Band {
  interval = intervals[at]
  watts = target_watts(threshold, interval.percent)
  leeway = target_watts(threshold, easy_leeway)
  var found = match interval.kind {
    :hard => Band { low: watts * hard_floor / 100, high: Int.max_value() }
    :easy => Band { low: watts - leeway, high: watts + leeway }
  }

  before = intervals[..at].last_where(other => other.kind != interval.kind)
  after = intervals[at..].first_where(other => other.kind != interval.kind)
  for neighbor in [before?.percent, after?.percent] {
    other = target_watts(threshold, neighbor else continue)
    is_hard_one_higher = if interval.kind is :hard { watts > other } else { other > watts }
    if is_hard_one_higher { found.end_halfway(watts, other) }
  }

  found
}

// Narrows each interval's band, so that it ends halfway to every unlike effort that could be
// mistaken for it. Those are the later ones, and one that comes just before.
pub fn told_apart(plan: [Target]) -> List<Target> {
  claim result.size == plan.size
  claim every at, target in result {
    target.interval == plan[at].interval
      and target.band.has(plan[at].watts) == plan[at].band.has(plan[at].watts)
  }

  claim every at, target in result {
    plan[at].band.low <= target.band.low and target.band.high <= plan[at].band.high
  }

  List.filled_by(plan.size, at => {
    apart_from(plan[at], plan[max(at - 1, 0)..].filter(other => other.interval.kind is :hard))
  })
}

// Narrows each band further, so that it ends halfway to an unlike interval of either kind that's
// next to it, or has only zero intervals before it. That leaves the interval's own power.
pub fn at_own_power(plan: [Target]) -> List<Target> {
  claim result.size == plan.size

  distinct = told_apart(plan)
  List.filled_by(plan.size, at => {
    zero_intervals = plan[at + 1..].find_where(next => next.interval.percent > 0) else 0
    apart_from(distinct[at], plan[max(at - 1, 0)..min(at + zero_intervals + 2, plan.size)])
  })
}

fn apart_from(target: Target, others: [Target]) -> Target {
  claim result == Target { ..target, band: result.band }
  claim result.band.has(target.watts) == target.band.has(target.watts)
  claim target.band.low <= result.band.low and result.band.high <= target.band.high

  var band = target.band
  for other in others {
    is_like = 100 * (other.watts - target.watts).abs() <= like_leeway * target.watts
    if not is_like { band.end_halfway(target.watts, other.watts) }
  }

  Target { ..target, band }
}

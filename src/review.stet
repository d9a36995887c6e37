// Decides what became of each planned interval. Only readings that arrived count in the rider's
// favor, and an interval is only held against them if lost readings couldn't change that.
import time { Date }
import ./alignment
import ./fitness { Setting }
import ./rejection { Rejection }
import ./rides { Recording }
import ./stretches { Effort, Span }
import ./targets { Target }
import ./workouts { Workout }

pub type Outcome = completed | shortened | skipped | unknown

// How the seconds of an interval's span were spent.
pub data Tally { ridden: Size = 0, off_target: Size = 0, paused: Size = 0, unknown: Size = 0 }

pub data Finding { target: Target, span: Span?, tally: Tally, outcome: Outcome }

// There's a finding for each interval, and an effort for each second.
pub data Review { setting: Setting, findings: List<Finding>, efforts: List<Effort> }

pub fn review(workout: Workout, history: [Setting], day: Date, recording: Recording) -> Review {
  setting = fitness.on_day(history, day) else fail Rejection.no_fitness
  plan = targets.for_rider(workout, setting.threshold)
  efforts = stretches.efforts(recording.readings)

  // An open ride goes on unheard, so an interval that has only just begun can still be matched.
  unheard =
    List<Effort>.filled(if recording.has_ended { 0 } else { targets.longest_attempt }, :unknown)
  spans = alignment.align(plan, efforts + unheard)
  aligned = Aligned { plan, spans, efforts, has_ended: recording.has_ended }
  findings = List.filled_by(plan.size, at => aligned.assess(at))
  Review { setting, findings, efforts }
}

// A ride that has been aligned with its plan, which has a span for each interval.
type Aligned { plan: [Target], spans: [Span?], efforts: [Effort], has_ended: Bool }

fn Aligned.assess(self, at: Size) -> Finding {
  target = @plan[at]
  tally = if @spans[at] is some(span) {
    tally_of(target, @efforts[span.from..span.to])
  } else {
    Tally {}
  }

  // If the effort between two rests wasn't seen, nothing shows where one rest became the other.
  is_blurred =
    target.interval.kind is :easy and (@is_hidden_effort(at - 1) or @is_hidden_effort(at + 1))
  lost = if is_blurred { none } else { @lost_around(at) }
  Finding { target, span: @spans[at], tally, outcome: judge(target, tally.ridden, lost) }
}

fn Aligned.is_hidden_effort(self, at: Int) -> Bool {
  target = @plan.get(at) else return false
  target.interval.kind is :hard
    and @spans[at] is none
    and judge(target, 0, @lost_around(at)) is :unknown
}

fn tally_of(target: Target, efforts: [Effort]) -> Tally {
  var tally = Tally {}
  for effort in efforts {
    match target.fit(effort) {
      :on_target => tally.ridden += 1
      :off_target => tally.off_target += 1
      :paused => tally.paused += 1
      :unknown => tally.unknown += 1
    }
  }

  tally
}

// Counts the lost seconds that the interval could have been ridden in, which are those between the
// intervals on either side. Returns none if it could be in the unheard rest of an open ride.
fn Aligned.lost_around(self, at: Size) -> Size? {
  var from = 0, to: Size? = none
  for other, found in @spans {
    span = found else continue

    // One easy interval looks like another, so they don't show where a missing interval belongs.
    if @spans[at] is none and @plan[other].interval.kind is :easy { continue }
    if other < at { from = span.to }
    if other > at and to is none { to = span.from }
  }

  if to is none and not @has_ended { return none }
  @efforts[from..(to else @efforts.size)].count(effort => effort is :unknown)
}

// `lost` is how much more might have been ridden, or none if there's no telling.
fn judge(target: Target, ridden: Size, lost: Size?) -> Outcome {
  if ridden >= target.seconds_to_complete() { return :completed }
  at_most = ridden + (lost else return :unknown)
  if ridden == 0 {
    if at_most < target.seconds_to_attempt() { :skipped } else { :unknown }
  } else {
    if at_most < target.seconds_to_complete() { :shortened } else { :unknown }
  }
}

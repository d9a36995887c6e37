// Reviews a ride against its plan, and claims what a rider and her coach can rely on. matching.stet
// finds where each interval was ridden, verdicts.stet says what became of it, and review_spec.stet
// defines the claims' terms.
import time { Date }
import ./alignment
import ./fitness { Setting }
import ./gaps
import ./matching
import ./rejection { Rejection }
import ./review_spec {
  awaits_later_intervals, awaits_the_rest, is_earned, is_fair, is_in_no_short_effort,
  is_still_to_come, is_true_count, loses_only_warm_up, reports_short_efforts,
}
import ./ridden_in_full
import ./ridden_so_far
import ./rides { Recording }
import ./room_for_plan
import ./stretches { Level }
import ./targets { Target }
import ./verdicts { Aligned, Finding }
import ./workouts { Workout }

// There's a finding for each interval, and a level for each second.
pub type Review {
  pub readonly setting: Setting,
  pub readonly recording: Recording,
  pub readonly findings: List<Finding>,
  pub readonly levels: List<Level>,
}
  // **Order.** Each interval ends before any later one begins, so no second is in two.
  claim alignment.in_order(@findings.map(finding => finding.span))
  // **Lost readings.** They're counted as unknown, and as nothing else.
  claim stretches.are_true_to(@levels, @recording.readings)
  claim every finding in @findings { is_true_count(finding, @recording.readings) }
  // An interval isn't called skipped or shortened if the rest of it would fit in lost readings at
  // its place in the ride.
  claim every at, finding in @findings {
    is_fair(finding, @findings.map(each => each.span), at, @levels, @recording.has_ended)
  }
  // Nor is it called skipped if it could be in the readings lost from a short effort beside it.
  claim every at, finding in @findings {
    if finding.span is none and finding.outcome is :skipped { is_in_no_short_effort(@findings, at) }
  }
  // Nor is an effort blamed if its whole time was heard, and lost readings could then complete the
  // one that's back to back with it.
  claim every at, finding in @findings {
    if gaps.has_room_for_both(
      @findings.map(each => each.target),
      @levels,
      @findings.map(each => each.span),
      at,
    ) {
      finding.outcome is :completed | :unknown
    }
  }
  // **Verdicts.** Each follows from the seconds of the interval's span that were on target, so lost
  // readings never help to complete one.
  claim every finding in @findings { is_earned(finding, @levels) }
  // An ended ride with nothing lost leaves nothing unknown.
  claim if @recording.has_ended and not @recording.readings.has(none) {
    every finding in @findings { finding.outcome is not :unknown }
  }

pub fn review(workout: Workout, history: [Setting], day: Date, recording: Recording) -> Review {
  claim if succeeds { result.recording == recording }

  // **Targets.** Each comes from the plan and from the setting that was in force on the day.
  claim succeeds == (fitness.on_day(history, day) is not none)
  claim if succeeds {
    fitness.on_day(history, day) == result.setting
      and result.findings.size == workout.intervals.size
  }

  claim if succeeds {
    every at, finding in result.findings {
      finding.target.is_for(workout, at)
        and finding.target.watts
          == fitness.target_watts(result.setting.threshold, workout.intervals[at].percent)
    }
  }

  // **Power.** Only what the rider rode can count for an interval.
  claim if succeeds {
    plan = targets.for_rider(workout, result.setting.threshold)
    smoothed = stretches.levels_of(recording.readings, targets.steps(plan))
    every second, level in result.levels {
      level == smoothed[second] or level == stretches.as_read(recording.readings[second])
    }
  }

  // **Blame.** Whatever is lost, a rider who rode every interval in full and in order is never
  // blamed, however much longer they rode or paused.
  claim if succeeds and recording.readings.has(none) {
    plan = targets.for_rider(workout, result.setting.threshold)
    if room_for_plan.follows(plan, plan.size, recording.readings, recording.readings.size) {
      every finding in result.findings { finding.outcome is :completed | :unknown }
    }
  }

  // **Under way.** A rider who has kept to the plan so far is never blamed, however long any
  // interval or pause went on, and is given nothing that they haven't come to.
  claim if succeeds and not recording.has_ended {
    plan = targets.told_apart(targets.for_rider(workout, result.setting.threshold))
    every at in 0..plan.size {
      if ridden_so_far.is_riding(plan, at, recording.readings) {
        awaits_the_rest(result.findings, at)
          and every finding in result.findings { finding.outcome is :completed | :unknown }
      }
    }
  }

  // **Running over.** If each interval so far was at its own power, they aren't given a later one
  // of either kind, however long any ran on. A zero interval is the exception, as any pause begins
  // it.
  claim if succeeds and not recording.has_ended {
    plan = targets.at_own_power(targets.for_rider(workout, result.setting.threshold))
    every at in 0..plan.size {
      if ridden_so_far.is_riding(plan, at, recording.readings) {
        awaits_later_intervals(result.findings, at)
          and every finding in result.findings { finding.outcome is :completed | :unknown }
      }
    }
  }

  // Whatever the rider has done, nothing is known of an effort that's still to come, or of any
  // interval after it.
  claim if succeeds and not recording.has_ended {
    every at in 0..result.findings.size {
      if is_still_to_come(result.findings, at) { awaits_the_rest(result.findings, at - 1) }
    }
  }

  // **Credit.** If an ended ride with nothing lost has every interval in full and in order, then
  // they're all completed, whatever else the rider did between them.
  claim if succeeds and recording.has_ended and not recording.readings.has(none) {
    plan = targets.told_apart(targets.for_rider(workout, result.setting.threshold))
    if ridden_in_full.is_in(plan, plan.size, recording.readings, recording.readings.size) {
      every finding in result.findings { finding.outcome is :completed }
    }
  }

  // **Short efforts.** Readings that are lost in the warm-up don't hide one, unless the ride has
  // room for the whole plan.
  claim if succeeds and recording.has_ended and loses_only_warm_up(result.findings, result.levels) {
    plan = targets.for_rider(workout, result.setting.threshold)
    if not room_for_plan.has_room(
      plan, plan.size, recording.readings, result.levels, recording.readings.size,
    ) {
      reports_short_efforts(result.findings, result.levels)
    }
  }

  setting = fitness.on_day(history, day) else fail Rejection.no_fitness
  review_against(targets.for_rider(workout, setting.threshold), setting, recording)
}

pub fn review_against(plan: [Target], setting: Setting, recording: Recording) -> Review {
  claim if recording.has_ended
      and not recording.readings.has(none)
      and ridden_in_full.is_in(
        targets.told_apart(plan),
        plan.size,
        recording.readings,
        recording.readings.size,
      ) {
    every finding in result.findings { finding.outcome is :completed }
  }

  claim if recording.has_ended
      and loses_only_warm_up(result.findings, result.levels)
      and not room_for_plan.has_room(
        plan, plan.size, recording.readings, result.levels, recording.readings.size,
      ) {
    reports_short_efforts(result.findings, result.levels)
  }

  review_aligned(matching.align(plan, recording), setting, recording)
}

fn review_aligned(aligned: Aligned, setting: Setting, recording: Recording) -> Review {
  proved require aligned.spans.size == aligned.plan.size and alignment.in_order(aligned.spans)
  proved require stretches.are_true_to(aligned.levels, recording.readings)
  proved require aligned.has_ended == recording.has_ended
  proved require if aligned.has_ended and not recording.readings.has(none) {
    aligned.excuse is :no_excuse
  }

  claim result.findings.map(finding => finding.span) == aligned.spans
  claim if aligned.has_ended
      and aligned.excuse is not :may_be_as_planned
      and loses_only_warm_up(result.findings, aligned.levels) {
    reports_short_efforts(result.findings, aligned.levels)
  }

  Review {
    setting,
    recording,
    findings: List.filled_by(aligned.plan.size, at => aligned.assess(at)),
    levels: aligned.levels,
  }
}

// Judges a rest between two efforts by how long it lasted, where the review found too little riding
// for it. This comes after the review and doesn't change it, so a fade or a log never sees it.
import ./review { Review }
import ./review_spec
import ./rides { Watts }
import ./stretches { Level, Span }
import ./targets { Target }
import ./verdicts { Finding, Outcome }

// What the report says of an interval. `rested` is 0 unless its line gives that time.
pub data Judgment { outcome: Outcome, rested: Size = 0 }

// The interval is easy, and `between` runs from the effort just before it to the one just after.
spec fn is_rest_in(findings: [Finding], at: Int, between: Span) -> Bool {
  0 < at < findings.size - 1
    and findings[at].target.interval.kind is :easy
    and findings[at - 1].target.interval.kind is :hard
    and findings[at + 1].target.interval.kind is :hard
    and findings[at - 1].span?.to == between.from
    and findings[at + 1].span?.from == between.to
}

spec fn is_gentle(rest: Target, level: Level) -> Bool {
  level is :paused or (level is :steady(watts) and watts <= rest.band.high)
}

spec fn are_all_gentle(rest: Target, readings: [Watts?]) -> Bool {
  every reading in readings { reading is some(watts) and watts <= rest.band.high }
}

// It has every second whose level is gentle, and no other unless its own reading is.
spec fn is_rested_time(rested: Int, rest: Target, levels: [Level], readings: [Watts?]) -> Bool {
  levels.size == readings.size
    and rested >= levels.count(level => is_gentle(rest, level))
    and rested <= range_list(0, levels.size).count(second => {
      (levels.get(second) is some(level) and is_gentle(rest, level))
        or (readings.get(second) is some(some(watts)) and watts <= rest.band.high)
    })
}

spec fn follows_from(judgment: Judgment, finding: Finding, rested: Int, lost: Int) -> Bool {
  attempt = (finding.target.interval.seconds / 4).clamp(3, 20)
  outcome: Outcome = if review_spec.is_enough(finding.target, rested + lost) {
    if review_spec.is_enough(finding.target, rested) { :completed } else { :unknown }
  } else if finding.outcome is :skipped and rested + lost >= attempt {
    if rested >= attempt { :shortened } else { :unknown }
  } else {
    finding.outcome
  }

  judgment.outcome == outcome
    and judgment.rested == if rested > finding.tally.ridden { rested } else { 0 }
}

pub fn judge(found: Review, at: Size) -> Judgment {
  require at < found.findings.size
  spec reviewed = found.findings[at]

  // Nothing changes but a rest that wasn't completed, between two efforts that were matched.
  claim if reviewed.outcome is :completed
      or every between: Span { not is_rest_in(found.findings, at, between) } {
    result == Judgment { outcome: reviewed.outcome }
  }

  // Its verdict follows from the time that was seen to be rested, and the time that was lost.
  claim every between: Span {
    if is_rest_in(found.findings, at, between) and reviewed.outcome is not :completed {
      levels = found.levels[between.from..between.to]
      heard = found.recording.readings[between.from..between.to]
      time = rested_time(reviewed.target, levels, heard)
      is_rested_time(time, reviewed.target, levels, heard)
        and follows_from(result, reviewed, time, levels.count(level => level is :unknown))
    }
  }

  // A rider who stopped or pedaled gently for the rest's whole time has completed it.
  claim every between: Span {
    if is_rest_in(found.findings, at, between)
        and between.to - between.from >= reviewed.target.interval.seconds
        and are_all_gentle(reviewed.target, found.recording.readings[between.from..between.to]) {
      result.outcome is :completed
    }
  }

  // The clock never makes a verdict worse, and only lost readings leave one in doubt.
  claim if result.outcome is :skipped { reviewed.outcome is :skipped }
  claim if result.outcome is :shortened { reviewed.outcome is :shortened | :skipped }
  claim if result.outcome is :unknown {
    reviewed.outcome is :unknown or found.recording.readings.has(none)
  }

  finding = found.findings[at]
  if finding.outcome is :completed { return Judgment { outcome: :completed } }
  span = between_efforts(found, at) else return Judgment { outcome: finding.outcome }

  levels = found.levels[span.from..span.to]
  rested = rested_time(finding.target, levels, found.recording.readings[span.from..span.to])
  lost = stretches.lost_in(levels)
  seen = by_the_clock(finding.target, finding.outcome, rested)
  at_best = by_the_clock(finding.target, finding.outcome, rested + lost)
  Judgment {
    outcome: if seen == at_best { seen } else { :unknown },
    rested: if rested > finding.tally.ridden { rested } else { 0 },
  }
}

// Returns none unless the interval is a rest, and the efforts on both sides of it were matched.
fn between_efforts(found: Review, at: Size) -> Span? {
  // None of that time belongs to another interval.
  claim if result is some(between) {
    every other, finding in found.findings {
      if other != at and finding.span is some(span) {
        span.to <= between.from or between.to <= span.from
      }
    }
  }

  (before, after) = (try found.findings.get(at - 1), try found.findings.get(at + 1))
  is_rest = before.target.interval.kind is :hard
    and found.findings[at].target.interval.kind is :easy
    and after.target.interval.kind is :hard
  if is_rest { Span { from: try before.span?.to, to: try after.span?.from } } else { none }
}

// A lost reading never counts as resting. An effort's level can take in the first few seconds of
// easing off, so a spell of hard riding only runs from its first hard reading to its last.
fn rested_time(rest: Target, levels: [Level], readings: [Watts?]) -> Size {
  proved require stretches.are_true_to(levels, readings)
  claim is_rested_time(result, rest, levels, readings)
  claim if are_all_gentle(rest, readings) { result == levels.size }

  var rested = 0, before_spell: Size? = none
  for second, level in levels {
    invariant levels[..second].count(each => is_gentle(rest, each))
      <= (before_spell else rested)
      <= rested

    if not is_too_hard(rest, level) {
      before_spell = none
      if level is not :unknown { rested += 1 }
    } else if is_too_hard(rest, stretches.as_read(readings[second])) {
      rested = before_spell else rested
      before_spell = rested
    } else {
      rested += 1
    }
  }

  rested
}

fn is_too_hard(rest: Target, level: Level) -> Bool {
  level is :steady(watts) and watts > rest.band.high
}

fn by_the_clock(rest: Target, by_riding: Outcome, rested: Size) -> Outcome {
  if rested >= rest.seconds_to_complete() { return :completed }
  if by_riding is :skipped and rested >= rest.seconds_to_attempt() { :shortened } else { by_riding }
}

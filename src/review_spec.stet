// The terms in which a review's claims are stated. None of this runs. It's written apart from the
// code that it checks, even where they look alike, so that one slip can't change both.
import ./rides { Watts }
import ./stretches { Level, Span }
import ./targets { Target }
import ./verdicts { Finding, Tally }

pub spec fn is_true_count(finding: Finding, readings: [Watts?]) -> Bool {
  tally = finding.tally
  span = finding.span else return tally == Tally {}
  span.to <= readings.size
    and tally.unknown == readings[span.from..span.to].count(reading => reading is none)
    and tally.ridden + tally.off_target + tally.paused + tally.unknown == span.to - span.from
}

// Nine tenths of the interval's time, or all but three seconds, and never under three.
pub spec fn is_enough(target: Target, seconds: Int) -> Bool {
  planned = target.interval.seconds
  seconds >= 3 and (10 * seconds >= 9 * planned or seconds >= planned - 3)
}

pub spec fn is_earned(finding: Finding, levels: [Level]) -> Bool {
  Finding { target, span: found, tally, outcome } = finding
  span = found else return outcome is :skipped | :unknown
  span.to <= levels.size
    and tally.ridden == levels[span.from..span.to].count(level => target.fit(level) is :on_target)
    and (outcome is :completed) == is_enough(target, tally.ridden)
    and (outcome is :unknown or (outcome is :skipped) == (tally.ridden == 0))
}

// The seconds `from..to` come after every earlier interval, and before every later one.
spec fn is_place_for(spans: [Span?], at: Int, from: Int, to: Int) -> Bool {
  every other, found in spans {
    if found is some(span) {
      (other >= at or span.to <= from) and (other <= at or to <= span.from)
    }
  }
}

// At most `lost` readings are missing from the interval's place, and the ride was heard past it.
pub spec fn loses_at_most(
  lost: Int,
  spans: [Span?],
  at: Int,
  levels: [Level],
  has_ended: Bool,
) -> Bool {
  (has_ended or any other in 0..spans.size { other > at and spans[other] is not none })
    and every from in 0..=levels.size {
      every to in from..=levels.size {
        if is_place_for(spans, at, from, to) {
          levels[from..to].count(level => level is :unknown) <= lost
        }
      }
    }
}

pub spec fn is_fair(
  finding: Finding,
  spans: [Span?],
  at: Int,
  levels: [Level],
  has_ended: Bool,
) -> Bool {
  still_to_ride = finding.target.interval.seconds - finding.tally.ridden
  if finding.outcome is :shortened | :skipped {
    loses_at_most(still_to_ride - 1, spans, at, levels, has_ended)
  } else {
    true
  }
}

// No effort was matched between these two intervals.
spec fn are_neighbors(findings: [Finding], first: Int, second: Int) -> Bool {
  every at, finding in findings {
    if min(first, second) < at < max(first, second) {
      finding.target.interval.kind is :easy or finding.span is none
    }
  }
}

// An effort that wasn't completed may have ended anywhere in its span, or begun anywhere.
pub spec fn is_in_no_short_effort(findings: [Finding], at: Int) -> Bool {
  0 <= at < findings.size and every other, effort in findings {
    if other != at
        and effort.target.interval.kind is :hard
        and effort.outcome is not :completed
        and are_neighbors(findings, at, other) {
      not is_enough(findings[at].target, effort.tally.unknown)
    }
  }
}

// The first effort after this interval is still to come, and so is all that follows it.
pub spec fn awaits_the_rest(findings: [Finding], at: Int) -> Bool {
  every effort, to_come in findings {
    if effort > at and to_come.target.interval.kind is :hard {
      every later in effort..findings.size {
        findings[later].span is none and findings[later].outcome is :unknown
      }
    }
  }
}

// Nothing is known of any interval after this one, unless it's a zero interval.
pub spec fn awaits_later_intervals(findings: [Finding], at: Int) -> Bool {
  every later, finding in findings {
    if later > at and finding.target.interval.percent > 0 {
      finding.span is none and finding.outcome is :unknown
    }
  }
}

// This is an effort, and neither it nor any later one has been seen.
pub spec fn is_still_to_come(findings: [Finding], at: Int) -> Bool {
  0 <= at < findings.size
    and findings[at].target.interval.kind is :hard
    and every later in at..findings.size {
      findings[later].target.interval.kind is :easy or findings[later].span is none
    }
}

// Every lost reading comes before the first effort that was seen.
pub spec fn loses_only_warm_up(findings: [Finding], levels: [Level]) -> Bool {
  every finding in findings {
    if finding.target.interval.kind is :hard and finding.span is some(span) {
      every second in span.from..levels.size { levels[second] is not :unknown }
    }
  }
}

// All the lost readings together couldn't complete the effort, or be an attempt at a missing one.
pub spec fn is_plainly_short(finding: Finding, levels: [Level]) -> Bool {
  Finding { target, tally, .. } = finding
  lost = levels.count(level => level is :unknown)
  target.interval.kind is :hard
    and if tally.ridden > 0 {
      not is_enough(target, tally.ridden + lost)
    } else {
      lost < (target.interval.seconds / 4).clamp(3, 20)
    }
}

pub spec fn reports_short_efforts(findings: [Finding], levels: [Level]) -> Bool {
  every finding in findings {
    if is_plainly_short(finding, levels) { finding.outcome is :shortened | :skipped }
  }
}

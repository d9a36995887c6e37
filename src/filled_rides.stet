// Makes up readings for a ride's gaps, so that the fade can ask whether it would be found anyway.
// The coach never sees these rides.
import ./gaps
import ./review { Review }
import ./rides { Recording, Watts }
import ./targets { Target }
import ./verdicts { Finding }

// Reviews the ride again, as if each lost reading were what the plan asked for at that point, and
// the efforts that are wholly hidden weren't in the plan.
pub fn as_planned(found: Review) -> Review {
  var plan = List<Target>(), planned = List<Size>(), between = found.findings[0].target.watts
  for at, Finding { target, span: place, tally, outcome } in found.findings {
    is_hidden = target.interval.kind is :hard and place is none and outcome is :unknown
    if not is_hidden { plan.push(target) }
    span = place else continue

    // What's left of the interval goes in the gap after it, or else in the one before.
    reach = gaps.with_gaps_at_ends(found.levels, span)
    time_left = target.interval.seconds - tally.ridden - tally.unknown
    after = min(time_left, reach.to - span.to)
    from = max(reach.from, span.from - (time_left - after))
    planned.truncate(from)
    planned.grow_to(from, between)
    planned.grow_to(span.to + after, target.watts)
    between = found.findings[at..].first_where(
      next => next.target.interval.kind is :easy
    )?.target.watts else 0
  }

  planned.grow_to(found.levels.size, between)
  readings = List<Watts?>.filled_by(found.levels.size, second => {
    found.recording.readings[second] else Watts.of(planned[second])
  })

  review.review_against(plan, found.setting, Recording {
    readings,
    has_ended: found.recording.has_ended,
  })
}

// Returns the readings as if the rider were already at their next level throughout each gap. A gap
// at the end carries on from before it.
pub fn bridged_readings(found: Review) -> List<Watts?> {
  var readings = copy found.recording.readings
  var next = found.levels.last_where(level => level is not :unknown) else :paused
  for second, level in reverse found.levels {
    if level is :unknown { readings[second] = next.watts() } else { next = level }
  }

  readings
}

// Reviews other readings against the same plan.
pub fn with_readings(found: Review, take readings: List<Watts?>) -> Review {
  plan = found.findings.map(finding => finding.target)
  review.review_against(plan, found.setting, Recording {
    readings,
    has_ended: found.recording.has_ended,
  })
}

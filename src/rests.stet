// Judges a rest between two efforts by how long it lasted, where the review found too little riding
// for it. This comes after the review and doesn't change it, so a fade or a log never sees it.
import ./review { Outcome, Review }
import ./stretches { Effort, Span }
import ./targets { Target }

// What the report says of an interval. `rested` is 0 unless its line gives that time.
pub data Judgment { outcome: Outcome, rested: Size = 0 }

pub fn judge(found: Review, at: Size) -> Judgment {
  finding = found.findings[at]
  if finding.outcome is :completed { return Judgment { outcome: :completed } }
  span = between_efforts(found, at) else return Judgment { outcome: finding.outcome }

  efforts = found.efforts[span.from..span.to]
  rested = rested_time(finding.target, efforts)
  lost = efforts.count(effort => effort is :unknown)
  seen = by_the_clock(finding.target, finding.outcome, rested)
  at_best = by_the_clock(finding.target, finding.outcome, rested + lost)
  Judgment {
    outcome: if seen == at_best { seen } else { :unknown },
    rested: if rested > finding.tally.ridden { rested } else { 0 },
  }
}

// Returns none unless the interval is a rest, and the efforts on both sides of it were matched.
fn between_efforts(found: Review, at: Size) -> Span? {
  (before, after) = (try found.findings.get(at - 1), try found.findings.get(at + 1))
  is_rest = before.target.interval.kind is :hard
    and found.findings[at].target.interval.kind is :easy
    and after.target.interval.kind is :hard
  if is_rest { Span { from: try before.span?.to, to: try after.span?.from } } else { none }
}

// A lost reading never counts as resting.
fn rested_time(rest: Target, efforts: [Effort]) -> Size {
  efforts.count(effort => match effort {
    :unknown => false
    :paused => true
    :steady(watts) => watts <= rest.band.high
  })
}

fn by_the_clock(rest: Target, by_riding: Outcome, rested: Size) -> Outcome {
  if rested >= rest.seconds_to_complete() { return :completed }
  if by_riding is :skipped and rested >= rest.seconds_to_attempt() { :shortened } else { by_riding }
}

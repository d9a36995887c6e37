// Judges a rest between two efforts by how long it lasted, where the review found too little riding
// for it. This comes after the review and doesn't change it, so a fade or a log never sees it.
import ./review { Outcome, Review }
import ./rides { Watts }
import ./stretches { Effort, Span }
import ./targets { Target }

// What the report says of an interval. `rested` is 0 unless its line gives that time.
pub data Judgment { outcome: Outcome, rested: Size = 0 }

pub fn judge(found: Review, at: Size) -> Judgment {
  finding = found.findings[at]
  if finding.outcome is :completed { return Judgment { outcome: :completed } }
  span = between_efforts(found, at) else return Judgment { outcome: finding.outcome }

  efforts = found.efforts[span.from..span.to]
  rested = rested_time(finding.target, efforts, found.recording.readings[span.from..span.to])
  lost = efforts.count(effort => effort is :unknown)
  seen = by_the_clock(finding.target, finding.outcome, rested)
  at_best = by_the_clock(finding.target, finding.outcome, rested + lost)
  Judgment {
    outcome: if seen == at_best { seen } else { :unknown },
    rested: if rested > finding.tally.ridden { rested } else { 0 },
  }
}

// Returns none unless the interval is a rest, and the efforts on both sides of it were matched.
fn between_efforts(found: Review, at: Size) -> Span? {
  (before, after) = (try found.findings.get(at - 1), try found.findings.get(at + 1))
  is_rest = before.target.interval.kind is :hard
    and found.findings[at].target.interval.kind is :easy
    and after.target.interval.kind is :hard
  if is_rest { Span { from: try before.span?.to, to: try after.span?.from } } else { none }
}

// A lost reading never counts as resting. An effort's level can take in the first few seconds of
// easing off, so a spell of hard riding only runs from its first hard reading to its last.
fn rested_time(rest: Target, efforts: [Effort], readings: [Watts?]) -> Size {
  var rested = 0, before_spell: Size? = none
  for second, effort in efforts {
    if not is_too_hard(rest, effort) {
      before_spell = none
      if effort is not :unknown { rested += 1 }
    } else if is_too_hard(rest, stretches.as_read(readings[second])) {
      rested = before_spell else rested
      before_spell = rested
    } else {
      rested += 1
    }
  }

  rested
}

fn is_too_hard(rest: Target, effort: Effort) -> Bool {
  effort is :steady(watts) and watts > rest.band.high
}

fn by_the_clock(rest: Target, by_riding: Outcome, rested: Size) -> Outcome {
  if rested >= rest.seconds_to_complete() { return :completed }
  if by_riding is :skipped and rested >= rest.seconds_to_attempt() { :shortened } else { by_riding }
}

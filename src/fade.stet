// Finds where a rider began to fade, which is the point from which no hard interval was held again.
// Power is measured as a percentage of each interval's target, so unlike intervals can be compared.
// Only the intervals that were planned hard have a part in this, so an under has none.
import ./filled_rides
import ./review { Review }
import ./ridden_so_far
import ./rides { Recording, Watts }
import ./room_for_plan
import ./smoothing { Step }
import ./stretches { Level }
import ./targets { Band, Target }
import ./units
import ./verdicts { Finding }

// Riding slumps when it's under this share of the rider's par, which is their best hard interval so
// far, or the target if that's less. So someone who is a little low all day hasn't faded.
const slump_percent = 95
const slump_share = F64(slump_percent) / 100.0

// Slumps could be chance, unless they add up to this long or one is as deep as this.
const telling_seconds = 60
const telling_share = 0.90

// A slump has to last a quarter of its effort, within these bounds in seconds.
const briefest_slump = 10
const always_a_slump = 60

pub type Fade =
  | steady
  | unknown  // No fade was seen, but the last of the hard work wasn't either.
  | began(Onset)

pub data Onset {
  interval: Size,    // Its position in the plan.
  second: Size?,     // This is none if the interval was skipped.
  is_certain: Bool,  // Lost readings could hide an earlier onset or a recovery, or be the cause.
}

// One second that counted toward an interval.
data Sample { second: Size, percent: F64 }

// The rider's par from the start of one effort, until the next.
data Par { from: Size, percent: F64 }

// The weak end of an interval.
data Slump { from: Size, seconds: Size, percent: F64 }

// No effort is blamed, and the readings could be the whole plan, or all of it so far, with every
// effort at 95% of its target or more.
spec fn could_be_held(found: Review) -> Bool {
  plan = found.findings.map(finding => finding.target)
  readings = found.recording.readings
  (every finding in found.findings { not is_blamed_effort(finding) })
    and if found.recording.has_ended {
      room_for_plan.follows(held(plan), plan.size, readings, readings.size)
    } else {
      any at in 0..plan.size {
        ridden_so_far.is_riding(held(targets.told_apart(plan)), at, readings)
      }
    }
}

spec fn is_sound(onset: Onset, findings: [Finding]) -> Bool {
  onset.interval < findings.size
    and findings[onset.interval].target.planned_kind is :hard
    and every finding in findings[onset.interval..] {
      if onset.is_certain and finding.target.planned_kind is :hard {
        finding.outcome is not :unknown
      }
    }
}

fn last_effort(findings: [Finding]) -> Finding? {
  findings.last_where(finding => finding.target.planned_kind is :hard)
}

spec fn ends_short(findings: [Finding]) -> Bool {
  last_effort(findings) is some(last) and last.outcome is :shortened | :skipped
}

spec fn is_all_known(found: Review) -> Bool {
  found.recording.has_ended and not found.recording.readings.has(none)
}

pub fn find(found: Review) -> Fade {
  // A rider who held every effort is never said to have faded, whatever is lost.
  claim if could_be_held(found) {
    result is not :began(onset) or (found.recording.readings.has(none) and not onset.is_certain)
  }

  // A fade begins at an effort, and is only certain if no effort from there on is unknown.
  claim if result is :began(onset) { is_sound(onset, found.findings) }

  // A rider whose last effort was skipped or shortened has faded, and with nothing lost it's
  // certain.
  claim if ends_short(found.findings) {
    result is :began(onset) and (onset.is_certain or not is_all_known(found))
  }

  // `fade none` needs the last effort to have been completed.
  claim if result is :steady and last_effort(found.findings) is some(last) {
    last.outcome is :completed
  }

  // An ended ride with nothing lost leaves no doubt.
  claim if is_all_known(found) { result is :steady | :began(Onset { is_certain: true, .. }) }

  fade = find_against(found, pars(work(found)))
  :began(onset) = fade else return fade
  is_held = may_have_held_all(found)
  if is_held and not found.levels.has(:unknown) {
    return if last_effort(found.findings)?.outcome == :completed { :steady } else { :unknown }
  }

  is_certain = onset.is_certain and not is_held and not may_be_due_to_loss(found)
  :began(Onset { ..onset, is_certain })
}

fn is_blamed_effort(finding: Finding) -> Bool {
  finding.target.planned_kind is :hard and finding.outcome is :shortened | :skipped
}

// A pause or a gap can shift where two efforts are taken to meet, and the weaker one's seconds then
// look like a slump in the stronger. So this asks the readings, and not the alignment.
fn may_have_held_all(found: Review) -> Bool {
  if found.findings.any(is_blamed_effort) { return false }
  plan = found.findings.map(finding => finding.target)
  Recording { readings, has_ended } = found.recording
  if has_ended {
    spans = found.findings.map(finding => finding.span)
    room_for_plan.room(held(plan), readings, found.levels, spans, has_ended) is :in_full
  } else {
    ridden_so_far.starts(plan, held(targets.told_apart(plan)), readings, found.levels) is not none
  }
}

// Narrows each effort's band to the levels that are no slump, whatever the rider's par.
fn held(plan: [Target]) -> List<Target> {
  claim result.size == plan.size
  claim every at, target in result {
    target.interval == plan[at].interval and every watts: Watts {
      target.band.has(watts)
        == (plan[at].band.has(watts)
          and (target.planned_kind is :easy or 100 * watts >= 95 * plan[at].watts))
    }
  }

  plan.map(target => {
    if target.planned_kind is :easy { return target }
    low = max(target.band.low, (target.watts * slump_percent).ceil_div(100))
    Target { ..target, band: Band { ..target.band, low } }
  })
}

// A gap can hide a strong finish, flatter the rider's best interval, or upset the timing that shows
// which effort was skipped. So a fade has to be found again with the gaps filled as the plan
// asked, and again with them filled as the rider was next seen to ride.
fn may_be_due_to_loss(found: Review) -> Bool {
  if not found.levels.has(:unknown) { return false }
  if may_have_ended_unseen(found) { return true }
  filled = filled_rides.as_planned(found)
  lowest = lowest_pars(found)
  if not has_fade(filled, lowest) { return true }

  // A review takes a while, and most gaps are filled alike both ways.
  bridged = filled_rides.bridged_readings(found)
  not are_alike(bridged, filled.recording.readings)
    and not has_fade(filled_rides.with_readings(found, bridged), lowest)
}

// A gap that upsets the efforts' numbers upsets the pars too, so the review's own have to agree.
fn has_fade(filled: Review, lowest: [Par]) -> Bool {
  find_against(filled, lowest) is :began(_)
    and find_against(filled, pars(work(filled))) is :began(_)
}

fn are_alike(readings: [Watts?], others: [Watts?]) -> Bool {
  for second, reading in readings {
    (watts, other) = (reading else 0, others[second] else 0)
    if 100 * (watts - other).abs() > targets.like_leeway * other { return false }
  }

  true
}

// If an effort is unaccounted for, it may have come after the one that's taken to be the last.
fn may_have_ended_unseen(found: Review) -> Bool {
  hard = found.findings.filter(finding => finding.target.planned_kind is :hard)
  last = hard.last() else return false
  span = last.span else return false
  lost_after = stretches.lost_in(found.levels[span.to..])
  hard.any(finding => finding.outcome is :unknown)
    and (not found.recording.has_ended or lost_after >= last.target.seconds_to_complete())
}

fn find_against(found: Review, pars: [Par]) -> Fade {
  claim if result is :began(onset) { is_sound(onset, found.findings) }

  work = work(found)
  var onset: (Size, Size?)? = none, slumped_seconds = 0, is_telling = false, is_certain = true
  for at, finding in reverse found.findings {
    invariant onset is not some((first, _))
      or (at <= first < found.findings.size and found.findings[first].target.planned_kind is :hard)
    invariant every later in found.findings[at..] {
      if is_certain and later.target.planned_kind is :hard { later.outcome is not :unknown }
    }

    if finding.target.planned_kind is :easy { continue }
    par = par_for(work[at], pars)
    slump = slump(work[at], finding.target.interval.seconds, par * slump_share)
    match finding.outcome {
      :completed => if slump is none { break }
      :unknown => is_certain = false
      :shortened | :skipped => (onset, is_telling) = (some((at, finding.span?.to)), true)
    }

    if slump is some(Slump { from, seconds, percent }) {
      onset = (at, from)
      slumped_seconds += seconds
      is_telling = is_telling or slumped_seconds >= telling_seconds or percent < par * telling_share
    }
  }

  if is_telling and onset is some((interval, second)) {
    return :began(Onset { interval, second, is_certain })
  }

  if is_certain { :steady } else { :unknown }
}

fn work(found: Review) -> List<List<Sample>> {
  steps = targets.steps(found.findings.map(finding => finding.target))
  List.filled_by(
    found.findings.size,
    at => samples(found.findings[at], levels_in(found, at, steps)),
  )
}

// Returns the level of each second in the interval's span.
fn levels_in(found: Review, at: Size, steps: [Step]) -> List<Level> {
  span = found.findings[at].span else return []
  readings = found.recording.readings[span.from..span.to]

  // Noise can blend an effort and an under into one level, and that mustn't start a fade.
  if [at - 1, at + 1].any(other => found.findings.get(other)?.target.is_under() else false) {
    return readings.map(reading => stretches.as_read(reading))
  }

  // Nor may the next effort's power have a part in this one's level.
  runs_into_next = found.findings[at + 1..].any(later => {
    later.target.interval.kind is :hard
      and later.span is some(next)
      and next.from - span.to < stretches.min_break
  })

  if runs_into_next {
    stretches.levels_of(readings, steps)
  } else {
    found.levels[span.from..span.to]
  }
}

// Returns nothing for an easy interval, or for a hard one that was mostly lost.
fn samples(finding: Finding, levels: [Level]) -> List<Sample> {
  target = finding.target
  span = finding.span else return []
  if target.planned_kind is :easy { return [] }
  if finding.outcome is :unknown and 2 * finding.tally.ridden < target.interval.seconds {
    return []
  }

  var found = List<Sample>()
  for second in span.from..span.to {
    :steady(watts) = levels[second - span.from] else continue
    if not target.band.has(watts) { continue }

    // A tiny target can round to 0 W.
    found.push(Sample { second, percent: 100.0 * F64(watts) / F64(max(target.watts, 1)) })
  }

  found
}

fn pars(work: [List<Sample>]) -> List<Par> {
  var found = List<Par>(), best = 0.0
  for interval in work {
    first = interval.first() else continue
    best = max(best, interval.sum(sample => sample.percent) / F64(interval.size))
    found.push(Par { from: first.second, percent: min(best, 100.0) })
  }

  found
}

// This goes by when the effort was ridden, since filling the gaps may change its number.
fn par_for(work: [Sample], pars: [Par]) -> F64 {
  middle = work.get(work.size / 2) else return 0.0
  pars.last_where(par => par.from <= middle.second)?.percent else 0.0
}

// Returns the pars if the lost parts of the intervals were as weak as they could be and still
// count.
fn lowest_pars(found: Review) -> List<Par> {
  var padded = work(found)
  for at, Finding { target, tally, outcome, .. } in found.findings {
    last = padded[at].last() else continue
    lost = if outcome is :unknown { target.interval.seconds - tally.ridden } else { tally.unknown }
    padded[at].grow_by(lost, Sample { ..last, percent: F64(targets.hard_floor) })
  }

  pars(padded)
}

// Returns the ending that falls furthest short of `bar` in total, if any falls short. Easing off in
// the last few seconds doesn't count.
fn slump(work: [Sample], planned_seconds: Size, bar: F64) -> Slump? {
  shortest = min((planned_seconds / 4).clamp(briefest_slump, always_a_slump), work.size)
  var worst: Slump? = none, worst_shortfall = 0.0, total = 0.0
  for at, sample in reverse work {
    total += sample.percent
    seconds = work.size - at
    shortfall = bar * F64(seconds) - total
    if seconds >= shortest and shortfall > worst_shortfall {
      worst = Slump { from: sample.second, seconds, percent: total / F64(seconds) }
      worst_shortfall = shortfall
    }
  }

  worst
}

pub fn Fade.word(self) -> Text {
  match self {
    :steady => "none"
    :unknown => "unknown"
    :began(onset) => if onset.is_certain { "began" } else { "possible" }
  }
}

pub fn Fade.text(self) -> Text {
  :began(onset) = self else return "fade {@word()}"
  at = if onset.second is some(second) { " at={units.clock_text(second)}" } else { "" }
  "fade {@word()} interval={onset.interval + 1}{at}"
}

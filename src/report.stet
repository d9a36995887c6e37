// Writes a review for the coach.
import ./fade
import ./rest_clock { Judgment }
import ./review { Review }
import ./rides { Ride, Watts }
import ./stretches { Level }
import ./targets { Target }
import ./timeline { Line }
import ./units { Name, clock_text }
import ./verdicts { Finding, Outcome, Tally }

pub fn lines(workout: Name, found: Review) -> List<Text> {
  // The whole timeline follows the heading.
  claim result.size >= timeline.of(found).size + 2
  claim every at, line in timeline.of(found) { result[at + 1] == line_text(line, found) }

  recording = found.recording
  ride = Ride { seconds: recording.readings.size, has_ended: recording.has_ended }
  var out: List<Text> = ["workout {workout} fitness={found.setting.threshold}W ride={ride.text()}"]
  out.append(timeline.of(found).map(line => line_text(line, found)))
  if not ride.has_ended { out.push("unknown at={clock_text(ride.seconds)}-?") }
  out.push(fade.find(found).text())
  out
}

fn line_text(line: Line, found: Review) -> Text {
  // Lost readings are a line's whole subject, or else its last field but for a rested time.
  claim if line.span is some(span) and line.tally.unknown > 0 {
    match line.topic {
      :unknown => result == "unknown at={span.text()}"
      :extra => result.ends_with(" unknown={clock_text(line.tally.unknown)}")
      :interval(position) => {
        rested = field("rested", rest_clock.judge(found, position).rested)
        result.ends_with(" unknown={clock_text(line.tally.unknown)}{rested}")
      }
      :pause => true  // The timeline puts none in a pause.
    }
  }

  // An interval's line gives its verdict by the clock, and ends with any rested time.
  claim if line.topic is :interval(position) {
    judgment = rest_clock.judge(found, position)
    said = verdict_text(found.findings[position].target, judgment.outcome)
    result.starts_with("{position + 1} {said}")
      and result.ends_with(field("rested", judgment.rested))
  }

  readings = found.recording.readings
  at = if line.span is some(span) { " at={span.text()}" } else { "" }
  match line.topic {
    :unknown => "unknown{at}"
    :pause => "pause{at}"
    :extra => {
      span = line.span else panic("only an interval can lack a span")
      total = readings[span.from..span.to].filter_map(reading => reading).sum()
      "extra{at}{tally_text(line.tally, total)}"
    }
    :interval(position) => {
      finding = found.findings[position]
      total = watts_on_target(finding, readings, found.levels)
      Judgment { outcome, rested } = rest_clock.judge(found, position)
      verdict = verdict_text(finding.target, outcome)
      "{position + 1} {verdict}{at}{tally_text(line.tally, total)}{field("rested", rested)}"
    }
  }
}

fn verdict_text(target: Target, outcome: Outcome) -> Text {
  plan = "{clock_text(target.interval.seconds)}@{target.watts}W"
  "{target.planned_kind.name} {outcome.name} plan={plan}"
}

// Returns the average that the interval's line gives, or none if it has no `ridden` time.
pub fn average_watts(finding: Finding, found: Review) -> Int? {
  average(watts_on_target(finding, found.recording.readings, found.levels), finding.tally.ridden)
}

// Adds up the readings that counted toward the interval.
fn watts_on_target(finding: Finding, readings: [Watts?], levels: [Level]) -> Int {
  span = finding.span else return 0
  var total = 0
  for second in span.from..span.to {
    if finding.target.fit(levels[second]) is not :on_target { continue }
    total += readings[second] else panic("a lost reading is never on target")
  }

  total
}

fn tally_text(tally: Tally, total_watts: Int) -> Text {
  riding_field(tally.ridden, total_watts)
    + field("off-target", tally.off_target)
    + field("paused", tally.paused)
    + field("unknown", tally.unknown)
}

fn riding_field(seconds: Size, total_watts: Int) -> Text {
  watts = average(total_watts, seconds) else return ""
  " ridden={clock_text(seconds)}@{watts}W"
}

fn average(total_watts: Int, seconds: Size) -> Int? {
  if seconds == 0 { none } else { (total_watts + seconds / 2) / seconds }
}

// Writes a time, unless it's zero.
pub fn field(name: Str, seconds: Size) -> Text {
  if seconds == 0 { "" } else { " {name}={clock_text(seconds)}" }
}

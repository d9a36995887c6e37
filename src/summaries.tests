// Boils a review down to a short text that a test can compare.
import ./fade
import ./rest_clock
import ./review { Review }
import ./riding { review_of, ride }
import ./verdicts { Outcome }

// Writes + for completed, < for shortened, - for skipped and ? for unknown.
pub fn marks(found: Review) -> Text {
  found.findings.map(finding => mark(finding.outcome)).join("")
}

// These are the report's verdicts, in which a rest may go by the clock.
pub fn printed_marks(found: Review) -> Text {
  List.filled_by(found.findings.size, at => mark(rest_clock.judge(found, at).outcome)).join("")
}

table mark(outcome: Outcome) -> Str {
  :completed => "+"
  :shortened => "<"
  :skipped   => "-"
  :unknown   => "?"
}

pub fn outcomes(plan: Str, script: Str, has_ended: Bool = true) -> Text {
  marks(review_of(plan, ride(script), has_ended))
}

pub fn fade_line(plan: Str, script: Str, has_ended: Bool = true) -> Text {
  fade.find(review_of(plan, ride(script), has_ended)).text()
}

// Gives the outcomes, when each hard interval was ridden, and the fade.
pub fn summary(plan: Str, script: Str, has_ended: Bool = true) -> Text {
  found = review_of(plan, ride(script), has_ended)
  hard = found.findings.filter(finding => finding.target.planned_kind is :hard)
  times = hard.map(finding => finding.span?.text() else "-").join(" ")
  "{marks(found)} {times} {fade.find(found).text()}"
}

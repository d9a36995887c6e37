// Boils a review down to the few figures that a training log gives. They come from what the report
// prints, rounding and all, so that the coach would get the same by hand.
import ./fade { Fade }
import ./report
import ./review { Review }
import ./verdicts { Finding }

pub type Verdict = done | partial | unknown

// The time that was ridden, multiplied by its average power and by its target.
pub data Power { ridden: Int = 0, asked: Int = 0 }

pub fn sum_of(parts: [Power]) -> Power {
  Power { ridden: parts.sum(part => part.ridden), asked: parts.sum(part => part.asked) }
}

fn Power.percent(self) -> Int? {
  claim (result is none) == (@asked == 0)

  // It's the nearest whole percentage, and a half is rounded up.
  claim if result is some(percent) and @ridden >= 0 and @asked > 0 {
    (2 * percent - 1) * @asked <= 200 * @ridden < (2 * percent + 1) * @asked
  }

  if @asked == 0 { none } else { (200 * @ridden + @asked) / (2 * @asked) }
}

pub fn Power.field(self) -> Text {
  if @percent() is some(percent) { " power={percent}%" } else { "" }
}

pub data Score { verdict: Verdict, completed: Size, key_intervals: Size, power: Power, fade: Fade }

// The interval prints as hard, or else none does.
spec fn is_key(finding: Finding, findings: [Finding]) -> Bool {
  finding.target.planned_kind is :hard
    or every other in findings { other.target.planned_kind is :easy }
}

pub fn of(found: Review) -> Score {
  spec findings = found.findings
  claim result.key_intervals == findings.count(finding => is_key(finding, findings))
  claim result.completed
    == findings.count(finding => is_key(finding, findings) and finding.outcome is :completed)
  claim (result.verdict is :done) == every finding in findings {
    if is_key(finding, findings) { finding.outcome is :completed }
  }

  claim (result.verdict is :partial) == any finding in findings {
    is_key(finding, findings) and finding.outcome is :shortened | :skipped
  }

  claim fade.find(found) returned result.fade

  // A ride that was heard whole always gets an answer.
  claim if found.recording.has_ended and not found.recording.readings.has(none) {
    result.verdict is not :unknown
  }

  has_hard = found.findings.any(finding => finding.target.planned_kind is :hard)
  key = found.findings.filter(finding => finding.target.planned_kind is :hard or not has_hard)
  verdict: Verdict = if key.all(finding => finding.outcome is :completed) {
    :done
  } else if key.any(finding => finding.outcome is :shortened | :skipped) {
    :partial
  } else {
    :unknown
  }

  Score {
    verdict,
    completed: key.count(finding => finding.outcome is :completed),
    key_intervals: key.size,
    power: sum_of(key.map(finding => power_of(finding, found))),
    fade: fade.find(found),
  }
}

fn power_of(finding: Finding, found: Review) -> Power {
  watts = report.average_watts(finding, found) else return Power {}
  seconds = finding.tally.ridden
  Power { ridden: seconds * watts, asked: seconds * finding.target.watts }
}

pub fn Score.text(self) -> Text {
  "completed={@completed}/{@key_intervals}{@power.field()} fade={@fade.word()}"
}

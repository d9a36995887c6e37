// A rider's training log, which has a line for each ride and each missed day, and then a total.
import time { Date }
import ./fitness { Setting }
import ./rejection { Rejection }
import ./report
import ./review
import ./rides { Recording, Ride, Start }
import ./scores { Power, Score, Verdict }
import ./state { Assignment }
import ./units { Name }

// What REPORT makes of a ride. The name is the workout's.
pub type Reported = no_plan | no_fitness(Name) | scored(Name, Score)

pub data Entry { start: Start, ride: Ride, reported: Reported, kilojoules: Int, lost: Size }

pub fn entry(
  start: Start,
  recording: Recording,
  assigned: Assignment?,
  history: [Setting],
) -> Entry {
  claim succeeds
    and result.start == start
    and result.ride == Ride { seconds: recording.readings.size, has_ended: recording.has_ended }
    and result.kilojoules == recording.readings.sum(reading => reading else 0) / 1_000
    and result.lost == recording.readings.count(reading => reading is none)

  // The score is that of the review that REPORT makes, and it's missing just when that is.
  claim succeeds and match result.reported {
    :no_plan => assigned is none
    :no_fitness(name) => assigned?.name == name and fitness.on_day(history, start.day) is none
    :scored(name, score) => assigned is some(plan)
      and plan.name == name
      and review.review(plan.workout, history, start.day, recording) returns found
      and scores.of(found) == score
  }

  readings = recording.readings
  Entry {
    start,
    ride: Ride { seconds: readings.size, has_ended: recording.has_ended },
    reported: reported(start.day, recording, assigned, history),
    kilojoules: readings.sum(reading => reading else 0) / 1_000,
    lost: readings.count(reading => reading is none),
  }
}

fn reported(
  day: Date,
  recording: Recording,
  assigned: Assignment?,
  history: [Setting],
) -> Reported {
  assignment = assigned else return :no_plan
  found = review.review(assignment.workout, history, day, recording) catch Rejection.no_fitness {
    return :no_fitness(assignment.name)
  }

  :scored(assignment.name, scores.of(found))
}

fn Entry.score(self) -> Score? {
  if @reported is :scored(_, score) { score } else { none }
}

fn Entry.text(self) -> Text {
  outcome = match @reported {
    :no_plan => "no_plan"
    :no_fitness(workout) => "no_fitness {workout}"
    :scored(workout, score) => "{score.verdict.name} {workout} {score.text()}"
  }

  "{@start.text()} {outcome} ride={@ride.text()} {work_text(@kilojoules, @lost)}"
}

fn work_text(kilojoules: Int, lost: Size) -> Text {
  "work={kilojoules}kJ{report.field("lost", lost)}"
}

// The entries are for the rides that began on that date, oldest first.
pub data Day { date: Date, workout: Name?, entries: List<Entry> }

type Attendance = unplanned | no_ride | ridden(Verdict)

fn Day.attendance(self) -> Attendance {
  if @workout is none { return :unplanned }
  if @entries.is_empty() { return :no_ride }
  if @entries.any(entry => entry.score()?.verdict == :done) { return :ridden(:done) }

  // Two rides that each fall short may be one whole workout, as when a bike restarts.
  is_partial = @entries is [only] and only.score()?.verdict == :partial
  :ridden(if is_partial { :partial } else { :unknown })
}

pub data Total {
  planned: Size,
  done: Size,
  partial: Size,
  unknown: Size,
  no_ride: Size,
  rides: Size,
  faded: Size,
  power: Power,
  kilojoules: Int,
  lost: Size,
}

spec fn has_verdict(entry: Entry, verdict: Verdict) -> Bool {
  entry.reported is :scored(_, score) and score.verdict == verdict
}

pub fn total(days: [Day]) -> Total {
  // Every planned day counts exactly once.
  claim result.planned == days.count(day => day.workout is not none)
  claim result.done + result.partial + result.unknown + result.no_ride == result.planned

  claim result.no_ride == days.count(day => day.workout is not none and day.entries.is_empty())
  claim result.done == days.count(day => {
    day.workout is not none and any entry in day.entries { has_verdict(entry, :done) }
  })

  claim result.partial == days.count(day => {
    day.workout is not none and day.entries.size == 1 and has_verdict(day.entries[0], :partial)
  })

  // Every ride is in the sums, whether or not its day has a plan.
  spec all = days.flat_map(day => day.entries)
  claim result.rides == all.size
    and result.kilojoules == all.sum(entry => entry.kilojoules)
    and result.lost == all.sum(entry => entry.lost)

  entries = days.flat_map(day => day.entries)
  scored = entries.filter_map(entry => entry.score())
  Total {
    planned: days.count(day => day.workout is not none),
    done: days.count(day => day.attendance() == :ridden(:done)),
    partial: days.count(day => day.attendance() == :ridden(:partial)),
    unknown: days.count(day => day.attendance() == :ridden(:unknown)),
    no_ride: days.count(day => day.attendance() == :no_ride),
    rides: entries.size,
    faded: scored.count(score => score.fade is :began(onset) and onset.is_certain),
    power: scores.sum_of(scored.map(score => score.power)),
    kilojoules: entries.sum(entry => entry.kilojoules),
    lost: entries.sum(entry => entry.lost),
  }
}

pub fn Total.text(self) -> Text {
  "planned={@planned} done={@done} partial={@partial} unknown={@unknown} no_ride={@no_ride}"
    + " rides={@rides} faded={@faded}{@power.field()} {work_text(@kilojoules, @lost)}"
}

fn Day.lines(self) -> List<Text> {
  if @entries.is_empty() and @workout is some(workout) { return ["{@date} no_ride {workout}"] }
  @entries.map(entry => entry.text())
}

pub fn lines(days: [Day]) -> List<Text> {
  days.flat_map(day => day.lines()) + ["total {total(days).text()}"]
}

// The coach's commands. A write gets its reply only once it's safely on disk.
import cores
import time { Date }
import server/marks
import server/rules
import server/saved_state
import server/store
import ./datagrams
import ./fitness { Setting, Threshold }
import ./rejection { Rejection }
import ./report
import ./review
import ./rides { Packed, Start }
import ./state { Assignment, database, State }
import ./stretches
import ./training_log { Day, Entry }
import ./units { Name, parse_day, parse_name, parse_number }
import ./workouts

const rides_per_page = 100
const max_log_days = 92
const max_log_rides = 500

// Returns the lines of the reply.
pub fn run(command: Str, arguments: [Str]) -> List<Text> {
  match command {
    "WORKOUT" => save_workout(arguments)
    "RETIRE" => retire_workout(arguments)
    "WORKOUTS" => list_workouts(arguments)
    "SHOW" => show_workout(arguments)
    "RIDER" => add_rider(arguments)
    "REKEY" => replace_key(arguments)
    "RIDERS" => list_riders(arguments)
    "FITNESS" => set_fitness(arguments)
    "UNSET" => unset_fitness(arguments)
    "HISTORY" => list_fitness(arguments)
    "ASSIGN" => assign(arguments)
    "UNASSIGN" => unassign(arguments)
    "PLAN" => show_plan(arguments)
    "RIDES" => list_rides(arguments)
    "STRETCHES" => list_stretches(arguments)
    "REPORT" => show_report(arguments)
    "LOG" => show_log(arguments)
    "SQUAD" => show_squad(arguments)
    else => fail Rejection.unknown
  }
}

fn change(apply: pure fn(edit State) fails Rejection allowing marks.Rows) {
  database.change(rules.no_caller(), (state, _) => {
    // No command adds to a ride, or changes one.
    claim if succeeds { state.has_rides_of(old state, apart_from: none) }

    apply(edit state)
  })
}

// ## The catalog

fn save_workout(arguments: [Str]) -> List<Text> {
  [name, ..] = arguments else fail Rejection.bad
  workout = workouts.parse(arguments[1..])
  change(state => state.save_workout(parse_name(name), workout))
  []
}

fn retire_workout(arguments: [Str]) -> List<Text> {
  [name] = arguments else fail Rejection.bad
  change(state => state.retire_workout(parse_name(name)))
  []
}

fn list_workouts(arguments: [Str]) -> List<Text> {
  if not arguments.is_empty() { fail Rejection.bad }
  database.state().workout_names().map(name => "{name}")
}

fn show_workout(arguments: [Str]) -> List<Text> {
  [name] = arguments else fail Rejection.bad
  [database.state().workout(parse_name(name)).text()]
}

// ## Riders

fn add_rider(arguments: [Str]) -> List<Text> {
  [rider] = arguments else fail Rejection.bad
  key = datagrams.new_key()
  change(state => state.add_rider(parse_name(rider), key))
  [key]
}

fn replace_key(arguments: [Str]) -> List<Text> {
  [rider] = arguments else fail Rejection.bad
  key = datagrams.new_key()
  change(state => state.replace_key(parse_name(rider), key))
  [key]
}

fn list_riders(arguments: [Str]) -> List<Text> {
  if not arguments.is_empty() { fail Rejection.bad }
  database.state().rider_names().map(name => "{name}")
}

// ## Fitness

fn set_fitness(arguments: [Str]) -> List<Text> {
  [rider, day, watts] = arguments else fail Rejection.bad
  threshold = Threshold.of(parse_number(watts)) else fail Rejection.bad
  change(state => state.set_fitness(parse_name(rider), Setting { day: parse_day(day), threshold }))
  []
}

fn unset_fitness(arguments: [Str]) -> List<Text> {
  [rider, day] = arguments else fail Rejection.bad
  change(state => state.unset_fitness(parse_name(rider), parse_day(day)))
  []
}

fn list_fitness(arguments: [Str]) -> List<Text> {
  [rider] = arguments else fail Rejection.bad
  history = database.state().fitness_history(parse_name(rider))
  history.map(setting => "{setting.day} {setting.threshold}W")
}

// ## Assignments

fn assign(arguments: [Str]) -> List<Text> {
  [rider, day, workout] = arguments else fail Rejection.bad
  change(state => state.assign(parse_name(rider), parse_day(day), parse_name(workout)))
  []
}

fn unassign(arguments: [Str]) -> List<Text> {
  [rider, day] = arguments else fail Rejection.bad
  change(state => state.unassign(parse_name(rider), parse_day(day)))
  []
}

fn show_plan(arguments: [Str]) -> List<Text> {
  [rider, day] = arguments else fail Rejection.bad
  assignment = store.read_state(
    database.state(),
    state => state.assignment(parse_name(rider), parse_day(day)) else fail Rejection.missing,
  )
  ["{assignment.name} {assignment.workout.text()}"]
}

// ## Rides

fn list_rides(arguments: [Str]) -> List<Text> {
  if not (1 <= arguments.size <= 2) { fail Rejection.bad }
  rider = parse_name(arguments[0])
  through = arguments.get(1).map(word => parse_day(word))
  latest =
    store.read_state(database.state(), state => state.latest_rides(rider, through, rides_per_page))
  latest.map(((start, ride)) => "{start.text()} {ride.text()}")
}

fn list_stretches(arguments: [Str]) -> List<Text> {
  [rider, start] = arguments else fail Rejection.bad
  recording = store.read_state(
    database.state(),
    state => state.recording(parse_name(rider), rides.parse_start(start)),
  )

  // A long ride takes a while, and datagrams have to be received meanwhile.
  found = cores.compute(() => stretches.divide(stretches.levels_of(recording.readings)))
    else fail Rejection.down
  lines = found.map(stretch => stretch.text())
  if recording.has_ended {
    lines
  } else {
    lines + [stretches.open_end_text(recording.readings.size)]
  }
}

// A report is never saved, so it always reflects late readings and the coach's corrections.
fn show_report(arguments: [Str]) -> List<Text> {
  // The review is of the ride that was asked for, on its own day, with its rider's plan and
  // settings.
  claim before review.review(workout, history, day, recording) {
    arguments is [rider_word, start_word]
      and units.parse_name(rider_word) returns rider
      and rides.parse_start(start_word) returns start
      and day == start.day
      and State.fitness_history(_, rider) returned history
      and State.recording(_, rider, start) returned recording
      and any State.assignment(_, whose, when) returned assigned {
        whose == rider and when == day and assigned?.workout == workout
      }
  }

  // The reply is the report of that review.
  claim before report.lines(_, found) {
    any review.review returned made { identical(made, found) }
  }

  claim if succeeds { report.lines returned result }

  [rider_word, start_word] = arguments else fail Rejection.bad
  rider = parse_name(rider_word)
  start = rides.parse_start(start_word)
  (recording, assigned, history) = store.read_state(database.state(), state => {
    (
      state.recording(rider, start),
      state.assignment(rider, start.day),
      state.fitness_history(rider),
    )
  })

  assignment = assigned else fail Rejection.no_plan
  cores.compute(() => {
    found = review.review(assignment.workout, history, start.day, recording)
    report.lines(assignment.name, found)
  }) else fail Rejection.down
}

// ## Training logs

fn show_log(arguments: [Str]) -> List<Text> {
  claim never uses saved_state.Database.change

  // The reply is the log that was asked for.
  claim before work_out_log(rider, period) {
    arguments is [rider_word, first, last]
      and units.parse_name(rider_word) returns rider
      and parse_period(first, last) returns period
  }

  claim before training_log.lines(days) {
    any work_out_log returned made { identical(made, days) }
  }

  claim if succeeds { training_log.lines returned result }

  [rider, first, last] = arguments else fail Rejection.bad
  training_log.lines(work_out_log(parse_name(rider), parse_period(first, last)))
}

fn show_squad(arguments: [Str]) -> List<Text> {
  claim never uses saved_state.Database.change

  [first, last] = arguments else fail Rejection.bad
  period = parse_period(first, last)
  riders = database.state().rider_names()
  riders.map(rider => squad_line(rider, period))
}

fn squad_line(rider: Name, period: Period) -> Text {
  // It's the total of the rider's own log, and nothing else is read for it.
  claim never uses saved_state.Store except [work_out_log]
  claim before work_out_log(whose, when) { whose == rider and when == period }
  claim before training_log.total(days) {
    any work_out_log returned made { identical(made, days) }
  }

  days = work_out_log(rider, period) catch Rejection.full { return "{rider} full" }
  "{rider} {training_log.total(days).text()}"
}

data Period { first: Date, last: Date }

fn parse_period(first_word: Str, last_word: Str) -> Period {
  (first, last) = (parse_day(first_word), parse_day(last_word))
  days = last.day_number() - first.day_number() + 1
  if not (1 <= days <= max_log_days) { fail Rejection.bad }
  Period { first, last }
}

fn work_out_log(rider: Name, period: Period) -> List<Day> {
  claim before read_records(_, whose, when) { whose == rider and when == period }

  // Each ride is reviewed with its own readings, its own day's plan and the rider's settings.
  claim before training_log.entry(start, recording, assigned, history) {
    any read_records returned records {
      history == records.history
        and records.plans.has((start.day, assigned))
        and any (began, packed) in records.rides {
          began == start and packed.unpacked() == recording
        }
    }
  }

  // The log has each day once, with its workout and each of its rides.
  claim if succeeds {
    any read_records returned records {
      result.size == records.plans.size and every at, day in result { records.has_day(at, day) }
    }
  }

  records = read_records(database.state(), rider, period)
  var days = List<Day>()
  for done, (date, assigned) in records.plans {
    invariant days.size == done and every at, day in days { records.has_day(at, day) }

    var entries = List<Entry>()
    for seen, (start, packed) in records.rides {
      invariant entries.map(entry => entry.start) == starts_on(date, records.rides[..seen])

      if start.day != date { continue }

      // Datagrams have to be received meanwhile.
      entry = cores.compute(() => {
        training_log.entry(start, packed.unpacked(), assigned, records.history)
      }) else fail Rejection.down

      prove entry.start == start
      entries.push(entry)
    }

    days.push(Day { date, workout: assigned?.name, entries })
  }

  days
}

// All that one rider's log depends on.
data Records {
  history: List<Setting>,
  plans: List<(Date, Assignment?)>,
  rides: List<(Start, Packed)>,
}

spec fn Records.has_day(self, at: Int, day: Day) -> Bool {
  (date, assigned) = @plans.get(at) else return false
  day.date == date
    and day.workout == assigned?.name
    and day.entries.map(entry => entry.start) == starts_on(date, @rides)
}

spec fn starts_on(date: Date, recorded: [(Start, Packed)]) -> [Start] {
  recorded.filter(ride => ride.0.day == date).map(ride => ride.0)
}

// A log has to be of one version of the state. The store only lets a version be read for a minute,
// and the reviews can take longer, so everything is read before the first of them.
fn read_records(saved: Frozen<State>, rider: Name, period: Period) -> Records {
  // They're this rider's own settings, plans and readings.
  claim if succeeds {
    saved.is_history_of(rider, result.history)
      and saved.are_plans_of(rider, period.first.through(period.last), result.plans)
  }

  claim if succeeds {
    every (start, packed) in result.rides { saved.is_recording_of(rider, start, packed.unpacked()) }
  }

  Period { first, last } = period
  (history, plans, starts) = store.read_state(copy saved, state => {
    (
      state.fitness_history(rider),
      state.plans(rider, first.through(last)),
      state.starts_between(rider, first, last, max_log_rides + 1),
    )
  })

  if starts.size > max_log_rides { fail Rejection.full }

  // Other tasks run between these reads.
  var recorded = List<(Start, Packed)>()
  for start in starts { recorded.push((start, read_ride(saved, rider, start))) }
  Records { history, plans, rides: recorded }
}

fn read_ride(saved: Frozen<State>, rider: Name, start: Start) -> Packed {
  claim if succeeds { saved.is_recording_of(rider, start, result.unpacked()) }

  store.read_state(copy saved, state => state.recording(rider, start)).packed()
}

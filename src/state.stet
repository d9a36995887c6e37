// The stored data, and the rules that every change to it has to follow.
import time { Date }
import server/saved_state
import server/store
import ./fitness { Setting, Threshold }
import ./rejection { Rejection }
import ./units { Name }
import ./workouts { Workout }

const max_workouts = 10_000
const max_riders = 10_000

data Rider {}

// This holds a copy of the workout, so that editing the catalog never rewrites an old report.
pub data Assignment { name: Name, workout: Workout }

pub type State {
  catalog: store.Table<Name, Workout> = store.Table(),
  riders: store.Table<Name, Rider> = store.Table(),
  thresholds: store.Table<(Name, Date), Threshold> = store.Table(),
  assignments: store.Table<(Name, Date), Assignment, store.OnDisk> = store.Table(),
}

pub State is store.Tables

pub const database = saved_state.Database<State>.new()

pub State is saved_state.Stored {
  fn rules(_before: State, _after: State, edit _tx: saved_state.Tx) {}
}

// ## The catalog

pub fn State.workout(self, name: Name) -> Workout { @catalog.get(name) else fail Rejection.missing }

pub fn State.workout_names(self) -> List<Name> { @catalog.all().keys() }

pub fn State.save_workout(edit self, name: Name, workout: Workout) {
  if @catalog.size() >= max_workouts and not @catalog.has(name) { fail Rejection.full }
  @catalog.put(name, workout)
}

pub fn State.retire_workout(edit self, name: Name) {
  if not @catalog.has(name) { fail Rejection.missing }
  @catalog.remove(name)
}

// ## Riders

pub fn State.rider_names(self) -> List<Name> { @riders.all().keys() }

fn State.check_rider(self, rider: Name) {
  if not @riders.has(rider) { fail Rejection.missing }
}

pub fn State.add_rider(edit self, rider: Name) {
  if @riders.has(rider) { fail Rejection.exists }
  if @riders.size() >= max_riders { fail Rejection.full }
  @riders.insert(rider, Rider {})
}

// ## Fitness

// Oldest first.
pub fn State.fitness_history(self, rider: Name) -> List<Setting> {
  @check_rider(rider)
  @thresholds.all().under(rider).map(row => Setting { day: row.key().1, threshold: row.value() })
}

pub fn State.set_fitness(edit self, rider: Name, setting: Setting) {
  @check_rider(rider)
  @thresholds.put((rider, setting.day), setting.threshold)
}

pub fn State.unset_fitness(edit self, rider: Name, day: Date) {
  if not @thresholds.has((rider, day)) { fail Rejection.missing }
  @thresholds.remove((rider, day))
}

// ## Assignments

pub fn State.assignment(self, rider: Name, day: Date) -> Assignment? {
  @assignments.get((rider, day))
}

pub fn State.assign(edit self, rider: Name, day: Date, name: Name) {
  @check_rider(rider)
  @assignments.put((rider, day), Assignment { name, workout: @workout(name) })
}

pub fn State.unassign(edit self, rider: Name, day: Date) {
  if not @assignments.has((rider, day)) { fail Rejection.missing }
  @assignments.remove((rider, day))
}

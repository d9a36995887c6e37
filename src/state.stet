// The stored data, and the rules that every change to it has to follow.
import server/saved_state
import server/store
import ./rejection { Rejection }
import ./units { Name }
import ./workouts { Workout }

const max_workouts = 10_000

pub type State { catalog: store.Table<Name, Workout> = store.Table() }

pub State is store.Tables

pub const database = saved_state.Database<State>.new()

pub State is saved_state.Stored {
  fn rules(_before: State, _after: State, edit _tx: saved_state.Tx) {}
}

// ## The catalog

pub fn State.workout(self, name: Name) -> Workout { @catalog.get(name) else fail Rejection.missing }

pub fn State.workout_names(self) -> List<Name> { @catalog.all().keys() }

pub fn State.save_workout(edit self, name: Name, workout: Workout) {
  if @catalog.size() >= max_workouts and not @catalog.has(name) { fail Rejection.full }
  @catalog.put(name, workout)
}

pub fn State.retire_workout(edit self, name: Name) {
  if not @catalog.has(name) { fail Rejection.missing }
  @catalog.remove(name)
}

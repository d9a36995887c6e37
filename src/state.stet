// The stored data, and the rules that every change to it has to follow.
import time { Date }
import server/saved_state
import server/store
import ./datagrams { BikeKey, Envelope }
import ./fitness { Setting, Threshold }
import ./rejection { Rejection }
import ./rides { Minute, Recording, Ride, Start, Watts }
import ./units { Name, Seconds }
import ./workouts { Workout }

const max_workouts = 10_000
const max_riders = 10_000
const max_rides_per_rider = 20_000

data Rider { key: BikeKey }

// This holds a copy of the workout, so that editing the catalog never rewrites an old report.
pub data Assignment { name: Name, workout: Workout }

pub type State {
  catalog: store.Table<Name, Workout> = store.Table(),
  riders: store.Table<Name, Rider> = store.Table(),
  thresholds: store.Table<(Name, Date), Threshold> = store.Table(),
  assignments: store.Table<(Name, Date), Assignment, store.OnDisk> = store.Table(),
  rides: store.Table<(Name, Start), Ride, store.OnDisk> = store.Table(),
  minutes: store.Table<(Name, Start, Int), Minute, store.OnDisk> = store.Table(),
}

pub State is store.Tables

pub const database = saved_state.Database<State>.new()

pub State is saved_state.Stored {
  fn rules(before: State, after: State, edit tx: saved_state.Tx) {
    tx.guard_rule("a saved reading is never changed or removed", after.keeps_readings_of(before))
  }
}

fn State.keeps_readings_of(self, before: State) -> Bool {
  @minutes.all_changes(before.minutes, (_, old_minute, new_minute) => {
    (new_minute else Minute {}).keeps_readings_of(old_minute else Minute {})
  })
}

// ## The catalog

pub fn State.workout(self, name: Name) -> Workout { @catalog.get(name) else fail Rejection.missing }

pub fn State.workout_names(self) -> List<Name> { @catalog.all().keys() }

pub fn State.save_workout(edit self, name: Name, workout: Workout) {
  if @catalog.size() >= max_workouts and not @catalog.has(name) { fail Rejection.full }
  @catalog.put(name, workout)
}

pub fn State.retire_workout(edit self, name: Name) {
  if not @catalog.has(name) { fail Rejection.missing }
  @catalog.remove(name)
}

// ## Riders

pub fn State.rider_names(self) -> List<Name> { @riders.all().keys() }

fn State.check_rider(self, rider: Name) {
  if not @riders.has(rider) { fail Rejection.missing }
}

pub fn State.add_rider(edit self, rider: Name, key: BikeKey) {
  if @riders.has(rider) { fail Rejection.exists }
  if @riders.size() >= max_riders { fail Rejection.full }
  @riders.insert(rider, Rider { key })
}

pub fn State.replace_key(edit self, rider: Name, key: BikeKey) {
  edit saved = @riders.get_to_edit(rider) else fail Rejection.missing
  saved.key = key
}

pub fn State.is_from_riders_bike(self, envelope: Envelope) -> Bool {
  @riders.get(envelope.rider) is some(rider) and envelope.is_signed_by(rider.key)
}

// ## Fitness

// Oldest first.
pub fn State.fitness_history(self, rider: Name) -> List<Setting> {
  @check_rider(rider)
  @thresholds.all().under(rider).map(row => Setting { day: row.key().1, threshold: row.value() })
}

pub fn State.set_fitness(edit self, rider: Name, setting: Setting) {
  @check_rider(rider)
  @thresholds.put((rider, setting.day), setting.threshold)
}

pub fn State.unset_fitness(edit self, rider: Name, day: Date) {
  if not @thresholds.has((rider, day)) { fail Rejection.missing }
  @thresholds.remove((rider, day))
}

// ## Assignments

pub fn State.assignment(self, rider: Name, day: Date) -> Assignment? {
  @assignments.get((rider, day))
}

pub fn State.assign(edit self, rider: Name, day: Date, name: Name) {
  @check_rider(rider)
  @assignments.put((rider, day), Assignment { name, workout: @workout(name) })
}

pub fn State.unassign(edit self, rider: Name, day: Date) {
  if not @assignments.has((rider, day)) { fail Rejection.missing }
  @assignments.remove((rider, day))
}

// ## Rides

// Newest first.
pub fn State.latest_rides(self, rider: Name, through: Date?, limit: Size) -> List<(Start, Ride)> {
  @check_rider(rider)
  var rows = @rides.all().under(rider)
  if through is some(day) { rows = rows.through((rider, Start { day, second: 86_399 })) }
  rows.reversed().limit(limit).map(row => (row.key().1, row.value()))
}

pub fn State.recording(self, rider: Name, start: Start) -> Recording {
  ride = @rides.get((rider, start)) else fail Rejection.missing
  var readings = List<Watts?>()
  for number in 0..ride.seconds.ceil_div(60) {
    minute = @minutes.get((rider, start, number)) else Minute {}
    readings.extend(minute.readings)
  }

  readings.truncate(ride.seconds)
  Recording { readings, has_ended: ride.has_ended }
}

// This is the only way to add to a ride. If it fails, discard the state, since some of the readings
// may have been added.
pub fn State.receive(edit self, envelope: Envelope) {
  if not @is_from_riders_bike(envelope) { fail Rejection.denied }
  match envelope.message() {
    :power(start, first, readings) => @add_readings(envelope.rider, start, first, readings)
    :end(start, seconds) => @end_ride(envelope.rider, start, seconds)
  }
}

fn State.add_readings(edit self, rider: Name, start: Start, first: Seconds, readings: [Watts]) {
  end = Seconds.of(first + readings.size) else fail Rejection.bad
  @update_ride(rider, start, ride => ride.reach(end))
  for number in first / 60..end.ceil_div(60) {
    saved = @minutes.get((rider, start, number)) else Minute {}
    var minute = saved
    for second in max(first, number * 60)..min(end, (number + 1) * 60) {
      minute.record(second % 60, readings[second - first])
    }

    if minute != saved { @minutes.put((rider, start, number), minute) }
  }
}

fn State.end_ride(edit self, rider: Name, start: Start, seconds: Seconds) {
  @update_ride(rider, start, ride => ride.end(seconds))
}

// Any datagram may be the first to arrive, so this begins the ride if it has to.
fn State.update_ride(edit self, rider: Name, start: Start, update: fn(edit Ride) fails Rejection) {
  saved = @rides.get((rider, start))
  if saved is none and @rides.count_under(rider) >= max_rides_per_rider { fail Rejection.full }
  var ride = saved else Ride {}
  update(edit ride)
  if saved != ride { @rides.put((rider, start), ride) }
}

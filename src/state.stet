// The stored data, and the rules that every change to it has to follow.
import sha256
import time { Date }
import server/saved_state
import server/store
import ./datagrams { BikeKey, Envelope, Message }
import ./fitness { Setting, Threshold }
import ./rejection { Rejection }
import ./rides { Minute, Recording, Ride, Start, Watts }
import ./units { Name, Seconds }
import ./workouts { Workout }

const max_workouts = 10_000
const max_riders = 10_000
const max_rides_per_key = 20_000

data Rider {
  key: BikeKey,
  earlier_rides: Size = 0,  // How many they had when they got this key. No ride is ever removed.
}

// This holds a copy of the workout, so that editing the catalog never rewrites an old report.
pub data Assignment { name: Name, workout: Workout }

pub type State {
  catalog: store.Table<Name, Workout> = store.Table(),
  riders: store.Table<Name, Rider> = store.Table(),
  thresholds: store.Table<(Name, Date), Threshold> = store.Table(),
  assignments: store.Table<(Name, Date), Assignment, store.OnDisk> = store.Table(),
  rides: store.Table<(Name, Start), Ride, store.OnDisk> = store.Table(),
  minutes: store.Table<(Name, Start, Int), Minute, store.OnDisk> = store.Table(),
}

pub State is store.Tables

pub const database = saved_state.Database<State>.new()

pub State is saved_state.Stored {
  fn rules(before: State, after: State, edit tx: saved_state.Tx) {
    kept_readings =
      tx.keeps_rule("a saved reading is never changed or removed", after.keeps_readings_of(before))
    proved require kept_readings

    // A reading can only be read as part of its ride, so these two keep it from being hidden.
    kept_rides = tx.keeps_rule(
      "a ride never shrinks or goes, and an ended one never changes",
      after.keeps_rides_of(before),
    )
    proved require kept_rides
    kept_in_rides =
      tx.keeps_rule("a new reading is within its ride", after.adds_within_rides_to(before))
    proved require kept_in_rides
  }
}

fn State.keeps_readings_of(self, before: State) -> Bool {
  @minutes.all_changes(before.minutes, (_, old_minute, new_minute) => {
    (new_minute else Minute {}).keeps_readings_of(old_minute else Minute {})
  })
}

fn State.keeps_rides_of(self, before: State) -> Bool {
  @rides.all_changes(before.rides, (_, old_ride, new_ride) => match (old_ride, new_ride) {
    (none, _) => true
    (some(_), none) => false
    (some(was), some(now)) => if was.has_ended { now == was } else { now.seconds >= was.seconds }
  })
}

fn State.adds_within_rides_to(self, before: State) -> Bool {
  @minutes.all_changes(before.minutes, ((rider, start, number), old_minute, new_minute) => {
    seconds = (@rides.get((rider, start))?.seconds else 0) - 60 * number
    (new_minute else Minute {}).adds_only_before(seconds, old_minute else Minute {})
  })
}

// ## The catalog

pub fn State.workout(self, name: Name) -> Workout { @catalog.get(name) else fail Rejection.missing }

pub fn State.workout_names(self) -> List<Name> { @catalog.all().keys() }

pub fn State.save_workout(edit self, name: Name, workout: Workout) {
  if @catalog.size() >= max_workouts and not @catalog.has(name) { fail Rejection.full }
  @catalog.put(name, workout)
}

pub fn State.retire_workout(edit self, name: Name) {
  if not @catalog.has(name) { fail Rejection.missing }
  @catalog.remove(name)
}

// ## Riders

pub fn State.rider_names(self) -> List<Name> { @riders.all().keys() }

fn State.check_rider(self, rider: Name) {
  if not @riders.has(rider) { fail Rejection.missing }
}

// Nothing that the rider's bike could send would be refused for want of room.
spec fn State.has_room_for(self, rider: Name) -> Bool {
  every message: Message { @objection(rider, message) is not some(:full) }
}

pub fn State.add_rider(edit self, rider: Name, key: BikeKey) {
  claim if succeeds { @has_room_for(rider) }

  if @riders.has(rider) { fail Rejection.exists }
  if @riders.size() >= max_riders { fail Rejection.full }
  @riders.insert(rider, Rider { key, earlier_rides: @rides.count_under(rider) })
}

pub fn State.replace_key(edit self, rider: Name, key: BikeKey) {
  // A new key always lets the bike start a ride, whatever was sent with the old one.
  claim succeeds == ((old @riders).row(rider) is not none)
  claim if succeeds { @has_room_for(rider) and @riders.row(rider)?.key == key }

  edit saved = @riders.get_to_edit(rider) else fail Rejection.missing
  saved.key = key
  saved.earlier_rides = @rides.count_under(rider)
}

pub fn State.is_from_riders_bike(self, envelope: Envelope) -> Bool {
  claim result
    == (@riders.row(envelope.rider) is some(rider)
      and sha256.hmac(rider.key, envelope.body).matches(envelope.mac))

  @riders.get(envelope.rider) is some(rider) and envelope.is_signed_by(rider.key)
}

// ## Fitness

// These are all of the rider's settings, and nobody else's.
pub spec fn State.is_history_of(self, rider: Name, history: [Setting]) -> Bool {
  (every setting in history { @thresholds.row((rider, setting.day)) == setting.threshold })
    and every day: Date {
      if @thresholds.row((rider, day)) is some(threshold) {
        history.has(Setting { day, threshold })
      }
    }
}

// Oldest first.
pub fn State.fitness_history(self, rider: Name) -> List<Setting> {
  claim if succeeds { @is_history_of(rider, result) }

  @check_rider(rider)
  rows = @thresholds.all().under(rider).to_list()
  rows.map((((_, day), threshold)) => Setting { day, threshold })
}

pub fn State.set_fitness(edit self, rider: Name, setting: Setting) {
  @check_rider(rider)
  @thresholds.put((rider, setting.day), setting.threshold)
}

pub fn State.unset_fitness(edit self, rider: Name, day: Date) {
  if not @thresholds.has((rider, day)) { fail Rejection.missing }
  @thresholds.remove((rider, day))
}

// ## Assignments

pub fn State.assignment(self, rider: Name, day: Date) -> Assignment? {
  claim result == @assignments.row((rider, day))

  @assignments.get((rider, day))
}

pub spec fn State.are_plans_of(
  self,
  rider: Name,
  days: [Date],
  plans: [(Date, Assignment?)],
) -> Bool {
  plans.size == days.size and every at, (day, assigned) in plans {
    day == days[at] and assigned == @assignments.row((rider, day))
  }
}

pub fn State.plans(self, rider: Name, days: [Date]) -> List<(Date, Assignment?)> {
  claim @are_plans_of(rider, days, result)

  var plans = List<(Date, Assignment?)>()
  for day in days { plans.push((day, @assignment(rider, day))) }
  plans
}

pub fn State.assign(edit self, rider: Name, day: Date, name: Name) {
  @check_rider(rider)
  @assignments.put((rider, day), Assignment { name, workout: @workout(name) })
}

pub fn State.unassign(edit self, rider: Name, day: Date) {
  if not @assignments.has((rider, day)) { fail Rejection.missing }
  @assignments.remove((rider, day))
}

// ## Rides

// Newest first.
pub fn State.latest_rides(self, rider: Name, through: Date?, limit: Size) -> List<(Start, Ride)> {
  @check_rider(rider)
  var rows = @rides.all().under(rider)
  if through is some(day) { rows = rows.through((rider, Start { day, second: 86_399 })) }
  rows.reversed().limit(limit).map(row => (row.key().1, row.value()))
}

// Lists the rides that began on the days from `first` through `last`, oldest first.
pub fn State.starts_between(
  self,
  rider: Name,
  first: Date,
  last: Date,
  limit: Size,
) -> List<Start> {
  claim every start in result { @ride(rider, start) is not none }

  rows = @rides.all()
    .under(rider)
    .from((rider, Start { day: first, second: 0 }))
    .through((rider, Start { day: last, second: 86_399 }))
  rows.limit(limit).keys().map(key => key.1)
}

pub spec fn State.ride(self, rider: Name, start: Start) -> Ride? { @rides.row((rider, start)) }

spec fn State.minute(self, rider: Name, start: Start, number: Int) -> Minute {
  @minutes.row((rider, start, number)) else Minute {}
}

pub spec fn State.reading(self, rider: Name, start: Start, second: Seconds) -> Watts? {
  @minute(rider, start, second / 60).readings[second % 60]
}

pub spec fn State.has_rides_of(self, other: State, apart_from: Name?) -> Bool {
  (every key: (Name, Start) {
    key.0 == apart_from or @rides.row(key) == other.rides.row(key)
  })
    and every key: (Name, Start, Int) {
      key.0 == apart_from or @minutes.row(key) == other.minutes.row(key)
    }
}

pub spec fn State.is_recording_of(self, rider: Name, start: Start, recording: Recording) -> Bool {
  @ride(rider, start) == Ride { seconds: recording.readings.size, has_ended: recording.has_ended }
    and every second, reading in recording.readings { reading == @reading(rider, start, second) }
}

pub fn State.recording(self, rider: Name, start: Start) -> Recording {
  // It's just what was saved for that ride.
  claim succeeds == (@ride(rider, start) is not none)
  claim if succeeds { @is_recording_of(rider, start, result) }

  ride = @rides.get((rider, start)) else fail Rejection.missing
  var readings = List<Watts?>()
  for number in 0..ride.seconds.ceil_div(60) {
    minute = @minutes.get((rider, start, number)) else Minute {}
    readings.extend(minute.readings)
  }

  readings.truncate(ride.seconds)
  Recording { readings, has_ended: ride.has_ended }
}

// This is the only way to add to a ride. If it fails, discard the state, since some of the readings
// may have been added.
pub fn State.receive(edit self, envelope: Envelope) {
  // It's refused for just these reasons, none of which depends on any other rider.
  claim if not (old self).is_from_riders_bike(envelope) {
    fails Rejection.denied
  } else if envelope.message() returns message {
    if (old self).objection(envelope.rider, message) is some(reason) {
      fails reason
    } else {
      succeeds
    }
  } else {
    fails Rejection.bad
  }

  claim if succeeds and envelope.message() returns message { @has_saved(envelope.rider, message) }

  // A bike can only touch its own rider's rides.
  claim if succeeds {
    (old self).is_from_riders_bike(envelope)
      and @has_rides_of(old self, apart_from: envelope.rider)
      and identical(self, State { ..old self, rides: @rides, minutes: @minutes })
  }

  if not @is_from_riders_bike(envelope) { fail Rejection.denied }
  match envelope.message() {
    :power(start, first, readings) => @add_readings(envelope.rider, start, first, readings)
    :end(start, seconds) => @end_ride(envelope.rider, start, seconds)
  }
}

spec fn State.has_saved(self, rider: Name, message: Message) -> Bool {
  match message {
    :power(start, first, readings) => @ride(rider, start) is some(ride)
      and first + readings.size <= ride.seconds
      and every at, watts in readings { @reading(rider, start, first + at) == watts }
    :end(start, seconds) => @ride(rider, start) == Ride { seconds, has_ended: true }
  }
}

spec fn State.objection(self, rider: Name, message: Message) -> Rejection? {
  if message is :power(_, first, readings) and first + readings.size > units.max_ride_seconds {
    return :bad
  }

  is_new = @ride(rider, message.start()) is none
  begun_with_key = @rides.count_in(:under(rider)) - (@riders.row(rider)?.earlier_rides else 0)
  if is_new and begun_with_key >= max_rides_per_key { return :full }
  if @agrees_with(rider, message) { none } else { :conflict }
}

spec fn State.agrees_with(self, rider: Name, message: Message) -> Bool {
  ride = @ride(rider, message.start()) else Ride {}
  match message {
    :power(start, first, readings) => (not ride.has_ended or first + readings.size <= ride.seconds)
      and every at, watts in readings { (@reading(rider, start, first + at) else watts) == watts }
    :end(_, seconds) => if ride.has_ended {
      seconds == ride.seconds
    } else {
      seconds >= ride.seconds
    }
  }
}

fn State.add_readings(edit self, rider: Name, start: Start, first: Seconds, readings: [Watts]) {
  end = Seconds.of(first + readings.size) else fail Rejection.bad
  @update_ride(rider, start, ride => ride.reach(end))
  spec before = self
  for number in first / 60..end.ceil_div(60) {
    invariant every key: (Name, Start, Int) {
      (key.0 == rider and key.1 == start and first / 60 <= key.2 < number)
        or @minutes.row(key) == before.minutes.row(key)
    }

    invariant every done in first / 60..number {
      (was, offset) = (before.minute(rider, start, done), first - 60 * done)
      was.agrees_with(offset, readings)
        and @minute(rider, start, done).is_after_recording(was, offset, readings)
    }

    saved = @minutes.get((rider, start, number)) else Minute {}
    var minute = saved
    minute.record(first - 60 * number, readings)
    if minute != saved { @minutes.put((rider, start, number), minute) }
  }
}

fn State.end_ride(edit self, rider: Name, start: Start, seconds: Seconds) {
  @update_ride(rider, start, ride => ride.end(seconds))
}

// Any datagram may be the first to arrive, so this begins the ride if it has to.
fn State.update_ride(edit self, rider: Name, start: Start, update: fn(edit Ride) fails Rejection) {
  saved = @rides.get((rider, start))
  if saved is none and @rides_with_key(rider) >= max_rides_per_key { fail Rejection.full }
  var ride = saved else Ride {}
  update(edit ride)
  if saved != ride { @rides.put((rider, start), ride) }
}

// Counts the rides that were begun since the rider got their present key.
fn State.rides_with_key(self, rider: Name) -> Int {
  saved = @riders.get(rider) else panic("only a rider's bike begins a ride")
  @rides.count_under(rider) - saved.earlier_rides
}

// ## What a bike can learn

// Whatever the datagram, its answer is the same if another rider's readings, ride and key change.
// Nothing calls this, which is only here to be proved.
pub fn State.hides_other_riders(
  self,
  envelope: Envelope,
  row: (Name, Start, Int),
  minute: Minute,
  ride: Ride,
  key: BikeKey,
) -> Bool fails nothing {
  claim result

  (other, start, _) = row
  if other == envelope.rider { return true }
  var changed = copy self
  changed.minutes.put(row, minute)
  changed.rides.put((other, start), ride)
  changed.riders.put(other, Rider { key })
  prove changed.rides.count_in(:under(envelope.rider)) == @rides.count_in(:under(envelope.rider))
  prove every message: Message {
    changed.objection(envelope.rider, message) == @objection(envelope.rider, message)
  }

  refusal(copy self, envelope) == refusal(changed, envelope)
}

fn refusal(take state: State, envelope: Envelope) -> Rejection? {
  // allow(lost-edit): It's only a trial.
  state.receive(envelope) catch reason { return reason }
  none
}

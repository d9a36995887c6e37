// The coach's commands. A write gets its reply only once it's safely on disk.
import server/rules
import ./rejection { Rejection }
import ./state { database, State }
import ./units { parse_name }
import ./workouts

// Returns the lines of the reply.
pub fn run(command: Str, arguments: [Str]) -> List<Text> {
  match command {
    "WORKOUT" => save_workout(arguments)
    "RETIRE" => retire_workout(arguments)
    "WORKOUTS" => list_workouts(arguments)
    "SHOW" => show_workout(arguments)
    else => fail Rejection.unknown
  }
}

fn change(apply: pure fn(edit State) fails Rejection uses nothing) {
  database.change(rules.no_caller(), (state, _) => apply(edit state))
}

// ## The catalog

fn save_workout(arguments: [Str]) -> List<Text> {
  [name, ..] = arguments else fail Rejection.bad
  workout = workouts.parse(arguments[1..])
  change(state => state.save_workout(parse_name(name), workout))
  []
}

fn retire_workout(arguments: [Str]) -> List<Text> {
  [name] = arguments else fail Rejection.bad
  change(state => state.retire_workout(parse_name(name)))
  []
}

fn list_workouts(arguments: [Str]) -> List<Text> {
  if not arguments.is_empty() { fail Rejection.bad }
  database.state().workout_names().map(name => "{name}")
}

fn show_workout(arguments: [Str]) -> List<Text> {
  [name] = arguments else fail Rejection.bad
  [database.state().workout(parse_name(name)).text()]
}

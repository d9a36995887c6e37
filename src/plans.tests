// The workouts that several files' tests share, and ways to read a workout from its text.
import ./fitness { Threshold }
import ./targets { Target }
import ./workouts { Workout }

// These are named for how many efforts they have.
pub const two = "easy:5m@55 hard:3m@110 easy:2m@50 hard:3m@110 easy:5m@50"
pub const three = "easy:5m@55 {"hard:3m@110 easy:2m@50 ".repeat(2)}hard:3m@110 easy:5m@50"
pub const four = "easy:5m@55 {"hard:3m@110 easy:2m@50 ".repeat(3)}hard:3m@110 easy:5m@50"

pub const easy_unders = "easy:5m@55 {"hard:1m@105 easy:1m@95 ".repeat(3)}easy:5m@50"

pub fn workout_of(plan: Str) -> Workout { workouts.parse(plan.words().list()) }

// With the usual threshold, the watts are twice the percentage.
pub fn targets_of(plan: Str, threshold: Threshold = 200) -> List<Target> {
  targets.for_rider(workout_of(plan), threshold)
}

// The workouts that several files' tests share, and ways to read a workout from its text.
import ./fitness { Threshold }
import ./targets { Target }
import ./workouts { Workout }

// These are named for how many efforts they have.
pub const two = "easy:5m@55 hard:3m@110 easy:2m@50 hard:3m@110 easy:5m@50"
pub const three = "easy:5m@55 {"hard:3m@110 easy:2m@50 ".repeat(2)}hard:3m@110 easy:5m@50"
pub const four = "easy:5m@55 {"hard:3m@110 easy:2m@50 ".repeat(3)}hard:3m@110 easy:5m@50"

pub const sprints = "easy:10m@55 {"hard:30s@130 easy:30s@50 ".repeat(3)}hard:30s@130 easy:5m@50"

pub const ramp =
  "easy:5m@50 {[100, 106, 112, 118, 124, 130].map(step => "hard:1m@{step} ").join("")}easy:5m@50"

pub const easy_unders = "easy:5m@55 {"hard:1m@105 easy:1m@95 ".repeat(3)}easy:5m@50"

pub const over_unders = "easy:5m@55 {"hard:2m@105 hard:2m@90 ".repeat(3)}easy:5m@50"

// A ride of the first five efforts of `over_unders`, and the times of all six if the last is
// halved.
pub const five_efforts = "2m@210 2m@180 2m@210 2m@180 2m@210"
pub const six_times = "5:00-7:00 7:00-9:00 9:00-11:00 11:00-13:00 13:00-15:00 15:00-16:00"

pub fn workout_of(plan: Str) -> Workout { workouts.parse(plan.words().list()) }

// With the usual threshold, the watts are twice the percentage.
pub fn targets_of(plan: Str, threshold: Threshold = 200) -> List<Target> {
  targets.for_rider(workout_of(plan), threshold)
}

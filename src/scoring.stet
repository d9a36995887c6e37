// Says how well a part of a ride would serve as one of the plan's intervals. The alignment is the
// one with the most points. Points never reach the coach, who sees only seconds and watts.
import ./stretches { Level, Stretch }
import ./targets { Band, Target }

// Points for each second. A lost one earns less than any that's seen to be on target, so evidence
// always wins, but it earns something, so a long gap takes up the intervals that would fit in it.
const exact_points = 100
const loose_points = 60
const unknown_points = 40
const off_target_points = -50

// Easy riding can show a skipped effort once it has taken this much of the time that was planned
// for that effort and the interval before it.
const skip_time_percent = 85

// How one interval would score at each place in the ride. Each list has an item for every boundary
// between seconds, from 0 to the ride's length.
pub data Sheet {
  points: List<Int>,      // The running total of what the seconds earn.
  progress: List<Int>,    // The running count of seconds that use up the interval's time.
  start_cost: List<Int>,  // What it costs to begin the interval here.
  end_bonus: List<Int>,   // What it earns to end it here.
  skip_cost: List<Int>,   // What it costs to leave it out here.
}

pub fn sheet(plan: [Target], at: Size, levels: [Level]) -> Sheet {
  target = plan[at]
  weight = weight(plan, at)
  distinctive = distinctive_band(plan, at)
  var points: List<Int> = [0], progress: List<Int> = [0]
  var end_bonus = List.filled(levels.size + 1, 0)
  var skip_cost = List.filled(levels.size + 1, usual_skip_cost(plan, at))
  for Stretch { span, level } in stretches.divide(levels) {
    fit = target.fit(level)
    watts = level.watts()
    each_second = match fit {
      :on_target => closeness(target, watts) * if distinctive.has(watts) { weight } else { 1 }
      :unknown => unknown_points
      :off_target => off_target_points
      :paused => 0
    }

    for second in span.from..span.to {
      points.push(points[second] + each_second)
      progress.push(progress[second] + if fit is :on_target | :unknown { 1 } else { 0 })
    }

    if fit is :paused {
      pause = span.to - span.from
      points[span.to] -= pause_cost(plan, at, pause)
      if resembles_rest(plan, at, pause) { skip_cost[span.to] = 0 }
    }

    // This only breaks ties, in favor of ending where the riding on target does.
    ends_riding = levels.get(span.to) is some(next) and target.fit(next) is not :on_target
    if fit is :on_target and ends_riding { end_bonus[span.to] = 1 }
  }

  Sheet { points, progress, start_cost: start_costs(plan, at, levels), end_bonus, skip_cost }
}

// This keeps a gap from being filled with whichever intervals happen to fit it best. Riders skip
// efforts more often than the rest between two.
fn usual_skip_cost(plan: [Target], at: Size) -> Int {
  if at >= cool_down_start(plan) { return 0 }
  match plan[at].interval.kind {
    :hard => opening_cost(plan[at]) / 2
    :easy => opening_cost(plan[at]) * 2
  }
}

// The cool-down is whatever follows the last hard interval. A rider may go to it at any time.
pub fn cool_down_start(plan: [Target]) -> Size {
  if plan.find_last_where(target => target.interval.kind is :hard) is some(last) {
    last + 1
  } else {
    0
  }
}

// This tells the steps of a ladder apart, whose bands overlap. Riders take easy targets loosely.
pub fn closeness(target: Target, watts: Int) -> Int {
  percent_off = 100 * (watts - target.watts).abs() / max(target.watts, 1)
  penalty = if target.interval.kind is :hard { percent_off } else { percent_off / 4 }
  max(exact_points - penalty, loose_points)
}

// The hard work is what identifies a workout, so it's worth twice as much as all of the easy
// riding. Otherwise a long cool-down could outweigh a set of sprints.
fn weight(plan: [Target], at: Size) -> Int {
  if plan[at].interval.kind is :easy { return 1 }
  hard = plan.sum(target => if target.interval.kind is :hard { target.interval.seconds } else { 0 })
  easy = plan.sum(target => target.interval.seconds) - hard
  max(2 * easy / hard, 2)
}

// The levels that are nearer to this target than to any easy one. Only they get a hard interval's
// weight, so that it can't claim a brisk warm-up.
pub fn distinctive_band(plan: [Target], at: Size) -> Band {
  var band = plan[at].band
  for other in plan {
    if other.interval.kind is :easy { band.end_halfway(plan[at].watts, other.watts) }
  }

  band
}

fn opening_cost(target: Target) -> Int { target.seconds_to_attempt() * exact_points }

// A rider who pauses for about as long as an easy interval has probably taken that in its place.
// This only tips the points, which other evidence can outweigh, so half of its time is enough.
// `Rest.parts_efforts_in` overrules the points, and so asks for more.
fn resembles_rest(plan: [Target], at: Int, pause: Size) -> Bool {
  rest = plan.get(at)?.interval else return false
  rest.kind is :easy and rest.seconds / 2 <= pause <= rest.seconds * 2
}

// A pause is cheap however long it lasts, so the rider can always come back and finish. After one
// that resembles a rest, it's just a little cheaper to begin the next effort.
fn pause_cost(plan: [Target], at: Size, pause: Size) -> Int {
  target = plan[at]
  if target.interval.kind is :hard and resembles_rest(plan, at + 1, pause) {
    return opening_cost(target) * 5 / 4
  }

  opening_cost(target) / 2 * min(pause, target.interval.seconds) / target.interval.seconds
}

// What it costs an effort to run through a stop that's expected to be a rest. That's what it would
// cost if the rest were pedaled, and more than any effort saves by not beginning again.
pub fn joining_cost(stop: [Level]) -> Int {
  2 * targets.always_an_attempt * exact_points - off_target_points * stop.count(it => it is :paused)
}

// Beginning partway through unbroken riding says that the interval before was left out. It's
// likelier that the rider just went on too long, so that costs extra.
fn start_costs(plan: [Target], at: Size, levels: [Level]) -> List<Int> {
  target = plan[at]
  var costs = List.filled(levels.size + 1, opening_cost(target))
  if at == 0 { return costs }

  previous = plan[at - 1]
  (surcharge, waived_after) = omission_surcharge(plan, at)
  var riding_began: Int? = none, break_length = 0
  for second, level in levels {
    match target.fit(level) {
      :on_target => {
        break_length = 0
        riding_began = if previous.fit(level) is :on_target {
          none
        } else {
          riding_began else second
        }
      }
      :off_target => riding_began = none
      :paused | :unknown => {
        break_length += 1
        if 2 * break_length >= previous.interval.seconds { riding_began = none }
      }
    }

    if riding_began is some(began) and second + 1 - began < waived_after {
      costs[second + 1] += surcharge
    }
  }

  costs
}

// Returns the extra cost, and how long the riding has to have lasted for it to be waived.
fn omission_surcharge(plan: [Target], at: Size) -> (Int, Int) {
  interval = plan[at].interval
  whole_worth = interval.seconds * exact_points * weight(plan, at)

  // An effort that runs on has to cover half of the next one to count as that.
  if interval.kind is :hard { return (whole_worth / 2, Int.max_value()) }

  if at >= cool_down_start(plan) { return (0, 0) }

  // A long rest is only two rests if there was about enough time for the effort between them.
  (
    whole_worth,
    plan[max(at - 2, 0)..at].sum(target => target.interval.seconds) * skip_time_percent / 100,
  )
}

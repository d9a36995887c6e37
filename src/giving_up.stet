// Reads an ended ride as the plan's first intervals in turn, and then only easy riding. The
// alignment gives each effort to the target that it's nearest, so it can credit a rider who was a
// little off with a later effort that she never began.
import ./alignment
import ./rides { Watts }
import ./stretches { Level, Span, Stretch }
import ./targets { Target, gear_change, time_leeway }
import ./turns

// An effort's power may be this many percent from its target, and an easy interval's this far over.
const power_leeway = 10

// Power that's held for less than this is a wobble, and not a step of its own.
const min_step_seconds = 20

// Returns none if the ride can't be read that way, or if `aligned` already says the same.
pub fn realign(
  plan: [Target],
  readings: [Watts?],
  levels: [Level],
  aligned: [Span?],
) -> List<Span?>? {
  claim if result is some(spans) { spans.size == plan.size and alignment.in_order(spans) }

  ridden = try intervals_in_turn(plan, unblended(readings, levels))
  var spans = List<Span?>.filled(plan.size, none), is_same = true
  for at, target in plan {
    if target.interval.kind is :easy { continue }
    if ridden.get(at) is some(way) {
      spans[at] = turns.first_seconds(target, levels, way.from, way.to)
      is_same = is_same
        and aligned[at] is some(span)
        and span.overlaps(way)
        and target.is_completed_by(levels, span)
    } else {
      is_same = is_same and aligned[at] is none
    }
  }

  if is_same { none } else { turns.with_rests(plan, levels, spans) }
}

// Close steps can be blended into one level. But where the bike held the power steady for longer
// than a wobble, the readings themselves show each step.
fn unblended(readings: [Watts?], levels: [Level]) -> List<Level> {
  var found = copy levels
  for Stretch { span, level } in stretches.divide(readings.map(each => stretches.as_read(each))) {
    if span.size() < min_step_seconds { continue }
    for second in span.from..span.to { found[second] = level }
  }

  found
}

// Returns when each of the first intervals was ridden, for as many as will account for the ride.
fn intervals_in_turn(plan: [Target], levels: [Level]) -> List<Span>? {
  first_effort = try plan.find_where(target => target.interval.kind is :hard)
  profile = Profile(levels)

  // For each interval, these have a way to have ridden it up to each second at which it could end.
  var ways = List<List<Span>>(), starts: List<Size> = [0]
  for at in 0..plan.size {
    placer = Placer(plan, at, levels, starts[0])
    found = if at < first_effort {
      placer.ways_to_warm_up(profile, starts, latest_end(plan[..=at], plan[first_effort]))
    } else {
      placer.ways(profile, starts)
    }

    if found.is_empty() { break }
    starts = found.map(way => way.to)
    ways.push(found)
  }

  for last in reverse 0..ways.size {
    limit = easy_limit(plan, last)
    last_hard = levels.find_last_where(level => level.watts() > limit) else 0
    ending = ways[last].first_where(way => last_hard < way.to + gear_change) else continue
    return trace_back(ways[..=last], ending.to)
  }

  none
}

fn trace_back(ways: [List<Span>], end: Size) -> List<Span> {
  var found = List<Span>(), to = end
  for choices in reverse ways {
    way = choices.first_where(way => way.to == to)
      else panic("an interval starts where another ends")
    found.push(way)
    to = way.from
  }

  found.reversed()
}

// A warm-up that runs long by the first effort's time may have had that effort skipped in it.
fn latest_end(warm_up: [Target], first_effort: Target) -> Size {
  planned = warm_up.sum(target => target.interval.seconds)
  planned + max(first_effort.interval.seconds - 1, time_leeway(planned))
}

// Returns the highest level that's easy riding, for a rider who gives up after this interval. It
// counts for none of the efforts left, or else it's near an easy target and near none of theirs.
fn easy_limit(plan: [Target], last: Size) -> Int {
  from = plan[..=last].find_last_where(target => target.interval.kind is :hard) else last
  hard = plan[from..].filter(target => target.interval.kind is :hard)
  floor = hard.map(target => target.band.low).min() else panic("the plan has an effort")
  weakest = hard.map(target => target.watts).min() else panic("the plan has an effort")
  briskest =
    plan[last + 1..].filter(target => target.interval.kind is :easy).map(it => it.watts).max()
  near_easy = (briskest else 0) * (100 + power_leeway) / 100
  max(floor - 1, min(near_easy, weakest * (100 - power_leeway) / 100 - 1))
}

// Says where a ride's level changes. `stretch` has the number of the stretch that each second is
// in.
type Profile { levels: [Level], stretch: List<Size> }

fn Profile.new(levels: [Level]) -> Profile {
  var stretch = List<Size>()
  for number, each in stretches.divide(levels) { stretch.grow_to(each.span.to, number) }
  Profile { levels, stretch }
}

fn Profile.changes_at(self, second: Size) -> Bool {
  @stretch.get(second - 1) != @stretch.get(second)
}

fn Profile.is_steady(self, span: Span) -> Bool { @stretch[span.from] == @stretch[span.to - 1] }

// Finds the spans in which one interval could have been ridden. From the second `first` on, it has
// running totals of the seconds that fit the interval, and of their power.
type Placer { target: Target, next: Target?, first: Size, fitting: List<Int>, watts: List<Int> }

fn Placer.new(plan: [Target], at: Size, levels: [Level], earliest: Size) -> Placer {
  target = plan[at]
  var fitting: List<Int> = [0], watts: List<Int> = [0]
  for second, level in levels[earliest..] {
    fitting.push(fitting[second] + if fits(target, level) { 1 } else { 0 })
    watts.push(watts[second] + if fits(target, level) { level.watts() } else { 0 })
  }

  Placer { target, next: plan.get(at + 1), first: earliest, fitting, watts }
}

// Any gentler riding will do for an easy interval, and so will a stop.
fn fits(target: Target, level: Level) -> Bool {
  if target.interval.kind is :hard { return target.fit(level) is :on_target }
  level.watts() <= max(target.band.high, target.watts * (100 + power_leeway) / 100)
}

// Each way has the earliest start that will do, so the interval before gets just its time.
fn Placer.ways(self, profile: Profile, starts: [Size]) -> List<Span> {
  shortest = @target.seconds_to_complete()
  longest = @target.interval.seconds + time_leeway(@target.interval.seconds)
  var found = List<Span>()
  for to in starts[0] + shortest..=min(starts[starts.size - 1] + longest, profile.levels.size) {
    first = starts.partition_point(from => from < to - longest)
    last = starts.partition_point(from => from <= to - shortest)
    if starts[first..last].first_where(from => @could_be(profile, Span { from, to }))
        is some(from) {
      found.push(Span { from, to })
    }
  }

  found
}

// A step of the warm-up may run long, so the latest start is as good as any.
fn Placer.ways_to_warm_up(self, profile: Profile, starts: [Size], latest_end: Size) -> List<Span> {
  shortest = @target.seconds_to_complete()
  var found = List<Span>()
  for to in starts[0] + shortest..=min(latest_end, profile.levels.size) {
    way = Span { from: starts[starts.partition_point(from => from <= to - shortest) - 1], to }
    if @could_be(profile, way) { found.push(way) }
  }

  found
}

fn Placer.could_be(self, profile: Profile, span: Span) -> Bool {
  (from, to) = (span.from - @first, span.to - @first)
  fitting = @fitting[to] - @fitting[from]
  strays = span.size() - fitting
  if @target.interval.kind is :easy {
    return strays <= gear_change
      and (profile.changes_at(span.from) or fits(@target, profile.levels[span.from]))
      and (profile.changes_at(span.to) or fits(@target, profile.levels[span.to - 1]))
  }

  asked = fitting * @target.watts
  fitting >= @target.seconds_to_complete()
    and strays < (@next?.seconds_to_attempt() else targets.always_an_attempt)
    and 100 * (@watts[to] - @watts[from] - asked).abs() <= power_leeway * asked
    and @is_one_effort(profile, span)
}

// An effort begins and ends where the level changes, or close steps could pass for one fewer. It
// may end on time without a change if the next shares its stretch, or is too brief to have one.
fn Placer.is_one_effort(self, profile: Profile, span: Span) -> Bool {
  planned = @target.interval.seconds
  ends_at_change = profile.changes_at(span.to)
  if profile.is_steady(span) { return ends_at_change or span.size() >= planned }

  is_next_brief = @next is some(next) and next.interval.seconds <= time_leeway(planned)
  moves_on = @is_like_next(profile.levels[span.to - 1 - gear_change])
    and not @is_like_next(profile.levels[span.from + gear_change])
  profile.changes_at(span.from)
    and (ends_at_change or (is_next_brief and span.size() == planned))
    and not moves_on
}

// Another effort follows with no rest, and this level is nearer to that one's target.
fn Placer.is_like_next(self, level: Level) -> Bool {
  @next is some(next)
    and next.interval.kind is :hard
    and (level.watts() - next.watts).abs() < (level.watts() - @target.watts).abs()
}

// Lets a stop stand in for a rest in an ended ride. The alignment's points see a stop as a pause
// that one effort can run through, where riding the rest would have shown two. Nor do they see how
// long it lasted, which is what shows that an effort was skipped.
//
// It serves three rules:
// - **Parting.** A stop of about a rest's length parts two efforts, as that rest would.
// - **Sitting out.** After a completed effort, a long stop shows a skipped one if pedaling would.
// - **Whole plan.** A rider who attempts every effort, with just its planned rest, gets the same
//   efforts whether she pedals or stops.
import ./alignment
import ./planned_rests
import ./scoring
import ./stretches { Level, Span }
import ./taken_rests { TakenRest }
import ./targets { Target }
import ./turns

// Aligns the ride as if its rests had been pedaled, if a stop calls for that. Otherwise it returns
// `aligned`.
pub fn realign(plan: [Target], levels: [Level], aligned: [Span?]) -> List<Span?> {
  claim result == aligned or (result.size == plan.size and alignment.in_order(result))

  spells = taken_rests.spells_of_effort(plan, levels)
  if not may_hide_a_rest(plan, levels, spells, aligned) { return aligned }

  guess = guess_at(plan, levels, spells, first_numbers(plan, levels, spells, aligned))
  may_have_sat_out = guess.rests.any(taken => taken.may_be_sat_out())
  needs_parting = guess.rests.any(taken => guess.is_parted_by_stop(taken))
    and not have_same_efforts(plan, guess.spans, aligned)
  if not (needs_parting or may_have_sat_out or guess.is_whole_plan) { return aligned }

  // Only the efforts are kept, since nobody is credited with pedaling that was made up.
  best = align_as_if_pedaled(plan, levels, guess, aligned)
  if have_same_efforts(plan, best, aligned) {
    aligned
  } else {
    turns.with_rests(plan, levels, best)
  }
}

fn align_as_if_pedaled(
  plan: [Target],
  levels: [Level],
  guess: Guess,
  aligned: [Span?],
) -> List<Span?> {
  // **Parting** and **sitting out** both ask what pedaling those stops would have shown.
  stops = guess.rests.filter(taken => guess.is_parted_by_stop(taken) or taken.may_be_sat_out())
  var pedaled = copy levels, best = copy aligned
  for TakenRest { rest, span, .. } in stops { rest.pedal(edit pedaled[span.from..span.to]) }
  if not stops.is_empty() {
    best = turns.share_out(plan, pedaled, alignment.align_ended(plan, pedaled))
  }

  // By points, two efforts can be joined even across a rest that's pedaled, if it's brief. That
  // would undo **parting**, and set a rider of the **whole plan** who pedals apart from one who
  // stops.
  joins_efforts =
    guess.is_in_turn and runs_through(plan, best, guess.rests.map(taken => taken.span))
  if joins_efforts { turns.with_rests(plan, pedaled, guess.spans) } else { best }
}

fn have_same_efforts(plan: [Target], spans: [Span?], others: [Span?]) -> Bool {
  alignment.effort_spans(plan, spans) == alignment.effort_spans(plan, others)
}

// A break that's long enough for a rest was taken for part of an effort, or else it has a stop and
// the efforts weren't all completed with their rests between them.
fn may_hide_a_rest(plan: [Target], levels: [Level], spells: [Span], aligned: [Span?]) -> Bool {
  rests = planned_rests.rests_in(plan)
  breaks = taken_rests.breaks_between(spells)
    .filter(span => rests.any(rest => rest.is_completed_in(span.size())))
  if runs_through(plan, aligned, breaks) { return true }

  planned = plan.count(target => target.interval.kind is :hard)
  is_done = alignment.completed(plan, levels, aligned) == planned
    and taken_rests.find(plan, levels, aligned).all(each => each.rest.is_completed_in(each.seconds))
  not is_done and breaks.any(span => rests.any(rest => rest.has_stop(levels[span.from..span.to])))
}

fn runs_through(plan: [Target], spans: [Span?], breaks: [Span]) -> Bool {
  matched = alignment.effort_spans(plan, spans).filter_map(span => span)
  breaks.any(between => matched.any(span => span.from < between.from and between.to < span.to))
}

// A first guess at the efforts' numbers, which says what rest each stop could be.
data Guess {
  spans: List<Span?>,
  rests: List<TakenRest>,
  left_over: Size?,     // The start of the last spell that has no interval, or overruns it.
  is_in_turn: Bool,     // It accounts for every spell, with a rest's time for each rest so far.
  is_whole_plan: Bool,  // Every effort was attempted, with just its planned rest.
}

// A rider who attempts the whole plan mustn't be told something else for having stopped, so for her
// it doesn't matter if a later effort ran over.
fn Guess.is_parted_by_stop(self, taken: TakenRest) -> Bool {
  taken.has_stop
    and taken.rest.parts_efforts_in(taken.seconds)
    and (@is_whole_plan or @left_over is not some(second) or second < taken.span.from)
}

// Parts the efforts wherever a rest could be, unless that drops a spell that `aligned` had matched.
fn first_numbers(plan: [Target], levels: [Level], spells: [Span], aligned: [Span?]) -> List<Span?> {
  parted = align_parted(plan, levels, taken_rests.breaks_between(spells))
  is_counted = counted_seconds(plan, levels, parted)
  matched = alignment.effort_spans(plan, aligned).filter_map(span => span)
  drops_one = spells.any(spell => {
    not is_counted[spell.from..spell.to].has(true) and matched.any(span => span.overlaps(spell))
  })

  if drops_one { aligned } else { parted }
}

fn guess_at(plan: [Target], levels: [Level], spells: [Span], take spans: List<Span?>) -> Guess {
  is_counted = counted_seconds(plan, levels, spans)
  var left_over: Size? = none, has_spare = false
  for spell in spells {
    counted = is_counted[spell.from..spell.to].count(it => it)
    if counted > 0 {
      if spell.size() - counted > targets.gear_change { left_over = spell.from }
    } else if not is_surge(spell, plan) {
      (left_over, has_spare) = (some(spell.from), true)
    }
  }

  found = taken_rests.find(plan, levels, spans)
  reached = alignment.effort_spans(plan, spans).find_last_where(span => span is not none) else 0
  is_in_turn = left_over is none
    and found.size == planned_rests.rests_in(plan[..reached + 1]).size
    and found.all(taken => taken.rest.parts_efforts_in(taken.seconds))
  is_whole_plan = not has_spare
    and found.size == planned_rests.rests_in(plan).size
    and found.all(taken => taken.is_as_planned())
  Guess { spans, rests: found, left_over, is_in_turn, is_whole_plan }
}

// Says for each second whether it counts for the interval that it's in.
fn counted_seconds(plan: [Target], levels: [Level], spans: [Span?]) -> List<Bool> {
  var is_counted = List.filled(levels.size, false)
  for at, found in spans {
    span = found else continue
    for second in span.from..span.to {
      is_counted[second] = plan[at].fit(levels[second]) is :on_target
    }
  }

  is_counted
}

fn is_surge(spell: Span, plan: [Target]) -> Bool {
  plan.all(target => target.interval.kind is :easy or spell.size() < target.seconds_to_attempt())
}

// Aligns the ride as if every break that could be a rest were one. A rest gets its points whether
// or not it was pedaled, and it's costly for an effort to run through one.
fn align_parted(plan: [Target], levels: [Level], breaks: [Span]) -> List<Span?> {
  first_effort = plan.find_where(target => target.interval.kind is :hard) else plan.size
  cool_down = scoring.cool_down_start(plan)
  alignment.search(plan, levels, (scores, at) => {
    target = plan[at]
    if target.interval.kind is :hard {
      return alignment.add_sheet(edit scores, target, parted_sheet(plan, at, levels, breaks))
    }

    var pedaled = copy levels
    for span in breaks {
      is_rest = first_effort < at < cool_down and span.size() >= target.seconds_to_complete()
      if is_rest {
        planned_rests.pedal(edit pedaled[span.from..span.to], target)
      }
    }

    alignment.add_interval(edit scores, plan, at, pedaled)
  })
}

// Charges an effort for each break in it that could be the rest on either side. If one has to be a
// pause, it's one with a stop.
fn parted_sheet(plan: [Target], at: Size, levels: [Level], breaks: [Span]) -> scoring.Sheet {
  beside =
    [planned_rests.rest_before(plan, at), planned_rests.rest_after(plan, at)].filter_map(it => it)
  var costs = List.filled(levels.size + 1, 0)
  for span in breaks {
    rest = beside.first_where(rest => rest.parts_efforts_in(span.size())) else continue
    between = levels[span.from..span.to]
    costs[span.to] = if rest.has_stop(between) {
      scoring.joining_cost(between)
    } else {
      alignment.kept_points
    }
  }

  var sheet = scoring.sheet(plan, at, levels), total = 0
  for second, cost in costs {
    total += cost
    sheet.points[second] -= total
  }

  sheet
}

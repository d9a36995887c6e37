// Finds the rests that a rider really took, which are the breaks between her spells of effort.
import ./alignment
import ./planned_rests { Rest }
import ./stretches { Level, Span }
import ./targets { Target }

// Says for each second whether it could count for some effort.
fn hard_seconds(plan: [Target], levels: [Level]) -> List<Bool> {
  floor = plan.filter(target => target.interval.kind is :hard).map(target => target.band.low).min()
  levels.map(level => level is :steady(watts) and floor is some(low) and watts >= low)
}

// Returns each unbroken run of riding that could count for some effort.
pub fn spells_of_effort(plan: [Target], levels: [Level]) -> List<Span> {
  is_hard = hard_seconds(plan, levels)
  var spells = List<Span>(), from = 0
  for second, is_in_spell in is_hard {
    if not is_in_spell {
      from = second + 1
    } else if is_hard.get(second + 1) != true {
      spells.push(Span { from, to: second + 1 })
    }
  }

  spells
}

pub fn breaks_between(spells: [Span]) -> List<Span> {
  var breaks = List<Span>()
  for at in 1..spells.size {
    breaks.push(Span { from: spells[at - 1].to, to: spells[at].from })
  }

  breaks
}

// The time between two matched efforts. If several rests are planned there, `rest` is the first.
pub data TakenRest {
  rest: Rest,
  span: Span,
  seconds: Size,  // This leaves out any riding that could count for an effort.
  has_stop: Bool,
  follows_completed: Bool,  // The effort before it was completed.
}

pub fn TakenRest.is_as_planned(self) -> Bool {
  (@seconds - @rest.seconds()).abs() <= targets.time_leeway(@rest.seconds())
}

// Whether the extra time does show a skipped effort is for the alignment to say.
pub fn TakenRest.may_be_sat_out(self) -> Bool {
  @has_stop and @follows_completed and @seconds > @rest.seconds() + targets.gear_change
}

pub fn find(plan: [Target], levels: [Level], spans: [Span?]) -> List<TakenRest> {
  is_hard = hard_seconds(plan, levels)
  matched = alignment.effort_spans(plan, spans)
  var found = List<TakenRest>()
  for at, effort in matched {
    before = effort else continue
    from = before.to
    next = at + 1 + (matched[at + 1..].find_where(span => span is not none) else break)
    to = matched[next]?.from else panic("it was just found")
    rest = planned_rests.rests_in(plan[at..=next]).first() else continue
    found.push(TakenRest {
      rest,
      span: Span { from, to },
      seconds: is_hard[from..to].count(is_in_spell => not is_in_spell),
      has_stop: rest.has_stop(levels[from..to]),
      follows_completed: plan[at].is_completed_by(levels, before),
    })
  }

  found
}

// Why the two passes are exact: a way to a state and a way on from it join into a whole roster, and
// every whole roster splits like that.
part of completion

spec fn steps_to(lookup: Table, state: Int, slot: [Duty], target: Int) -> Bool {
  any duty in slot { lookup.cell(state, duty) is some(next) and next == target }
}

// The days before `day` can be filled so that it begins in `state`.
spec fn reaches(lookup: Table, start: State, slots: [Duties], day: Int, state: Int) -> Bool {
  decreases day

  if day <= 0 { return state == start }
  day <= slots.size and any before in 0..lookup.rows.size {
    reaches(lookup, start, slots, day - 1, before)
      and steps_to(lookup, before, slots[day - 1], state)
  }
}

// From `state`, `day` and all the days after it can be filled.
spec fn finishes(lookup: Table, slots: [Duties], day: Int, state: Int) -> Bool {
  decreases slots.size - day

  if day < 0 or day >= slots.size { return true }
  any duty in slots[day] {
    lookup.cell(state, duty) is some(next) and finishes(lookup, slots, day + 1, next)
  }
}

spec fn goes_on(lookup: Table, slots: [Duties], day: Int, state: Int, duty: Duty) -> Bool {
  lookup.cell(state, duty) is some(next) and finishes(lookup, slots, day + 1, next)
}

spec fn is_on_a_way(lookup: Table, start: State, slots: [Duties], day: Int, duty: Duty) -> Bool {
  0 <= day < slots.size and slots[day].has(duty) and any state in 0..lookup.rows.size {
    reaches(lookup, start, slots, day, state) and goes_on(lookup, slots, day, state, duty)
  }
}

spec fn are_mornings(lookup: Table, start: State, slots: [Duties], mornings: [BitSet]) -> Bool {
  every day in 0..mornings.size {
    every state: State {
      mornings[day].has(state) == reaches(lookup, start, slots, day, state)
    }
  }
}

// These days fill the first slots, and lead to `state`.
spec fn is_way(lookup: Table, start: State, slots: [Duties], days: [Duty], state: Int) -> Bool {
  days.size <= slots.size
    and (every day in 0..days.size { slots[day].has(days[day]) })
    and lookup.walk(start, days, days.size) is some(end)
    and end == state
}

proof fn way_extends(
  lookup: Table,
  start: State,
  slots: [Duties],
  days: [Duty],
  state: Int,
  duty: Duty,
) {
  require is_way(lookup, start, slots, days, state)
    and days.size < slots.size
    and slots[days.size].has(duty)
  claim if lookup.cell(state, duty) is some(next) {
    is_way(lookup, start, slots, days + [duty], next)
  }
}

spec fn way_to(lookup: Table, start: State, slots: [Duties], day: Int, state: Int) -> [Duty] {
  require 0 <= day <= slots.size and reaches(lookup, start, slots, day, state)
  claim result.size == day and is_way(lookup, start, slots, result, state)
  decreases day

  if day == 0 { return [] }
  before = range_list(0, lookup.rows.size).first_where(
    candidate => reaches(lookup, start, slots, day - 1, candidate)
      and steps_to(lookup, candidate, slots[day - 1], state)
  ) else return []
  duty = slots[day - 1].first_where(
    candidate => lookup.cell(before, candidate) is some(next) and next == state
  ) else return []
  days = way_to(lookup, start, slots, day - 1, before)
  proof way_extends(lookup, start, slots, days, before, duty)
  days + [duty]
}

spec fn finished(lookup: Table, start: State, slots: [Duties], days: [Duty], state: Int) -> [Duty] {
  require is_way(lookup, start, slots, days, state) and finishes(lookup, slots, days.size, state)
  claim solves(lookup, start, slots, result)
    and every day in 0..days.size { result[day] == days[day] }
  decreases slots.size - days.size

  if days.size == slots.size { return days }
  duty = slots[days.size].first_where(
    candidate => goes_on(lookup, slots, days.size, state, candidate)
  ) else return days
  next = lookup.cell(state, duty) else return days
  proof way_extends(lookup, start, slots, days, state, duty)
  finished(lookup, start, slots, days + [duty], next)
}

proof fn solution_reaches(lookup: Table, start: State, slots: [Duties], roster: [Duty], day: Int) {
  require fits(slots, roster) and 0 <= day <= slots.size
  claim if lookup.walk(start, roster, day) is some(state) {
    reaches(lookup, start, slots, day, state)
  }

  if day > 0 { solution_reaches(lookup, start, slots, roster, day - 1) }
}

proof fn solution_finishes(lookup: Table, start: State, slots: [Duties], roster: [Duty], day: Int) {
  require solves(lookup, start, slots, roster) and 0 <= day <= slots.size
  claim lookup.walk(start, roster, day) is some(state) and finishes(lookup, slots, day, state)
  decreases slots.size - day

  if day < slots.size { solution_finishes(lookup, start, slots, roster, day + 1) }
}

proof fn unreached_day_has_no_solution(lookup: Table, start: State, slots: [Duties], day: Int) {
  require 0 <= day <= slots.size
    and every state: State { not reaches(lookup, start, slots, day, state) }
  claim every roster: List<Duty> { not solves(lookup, start, slots, roster) }

  prove every roster: List<Duty> {
    if solves(lookup, start, slots, roster) { false }
  } by {
    solution_reaches(lookup, start, slots, roster, day)
    solution_finishes(lookup, start, slots, roster, day)
  }
}

proof fn reached_end_has_solution(lookup: Table, start: State, slots: [Duties]) {
  require slots.size <= Size.max_items()
    and any state: State { reaches(lookup, start, slots, slots.size, state) }
  claim any roster: List<Duty> { solves(lookup, start, slots, roster) }

  prove every state: State {
    if reaches(lookup, start, slots, slots.size, state) {
      any roster: List<Duty> { solves(lookup, start, slots, roster) }
    }
  } by {
    prove solves(lookup, start, slots, way_to(lookup, start, slots, slots.size, state))
  }
}

proof fn later_slots_are_ignored(lookup: Table, start: State, slots: [Duties], end: Int, day: Int) {
  require 0 <= day <= end <= slots.size
  claim every state: State {
    reaches(lookup, start, slots[..end], day, state) == reaches(lookup, start, slots, day, state)
  }

  if day > 0 { later_slots_are_ignored(lookup, start, slots, end, day - 1) }
}

proof fn reached_days_are_solvable(lookup: Table, start: State, slots: [Duties], day: Int) {
  require 0 <= day <= slots.size <= Size.max_items()
  claim is_solvable(lookup, start, slots[..day])
    == any state: State { reaches(lookup, start, slots, day, state) }

  later_slots_are_ignored(lookup, start, slots, day, day)
  if any state: State { reaches(lookup, start, slots, day, state) } {
    reached_end_has_solution(lookup, start, slots[..day])
  } else {
    unreached_day_has_no_solution(lookup, start, slots[..day], day)
  }
}

proof fn ways_are_solutions(lookup: Table, start: State, slots: [Duties], day: Int, duty: Duty) {
  require 0 <= day < slots.size <= Size.max_items()
  claim is_on_a_way(lookup, start, slots, day, duty)
    == any roster: List<Duty> { solves(lookup, start, slots, roster) and roster[day] == duty }

  prove every roster: List<Duty> {
    if solves(lookup, start, slots, roster) and roster[day] == duty {
      is_on_a_way(lookup, start, slots, day, duty)
    }
  } by {
    solution_reaches(lookup, start, slots, roster, day)
    solution_finishes(lookup, start, slots, roster, day + 1)
  }

  if not is_on_a_way(lookup, start, slots, day, duty) { return }
  if range_list(0, lookup.rows.size).first_where(
    state => reaches(lookup, start, slots, day, state) and goes_on(lookup, slots, day, state, duty)
  ) is some(state) and lookup.cell(state, duty) is some(next) {
    days = way_to(lookup, start, slots, day, state)
    way_extends(lookup, start, slots, days, state, duty)
    roster = finished(lookup, start, slots, days + [duty], next)
    prove solves(lookup, start, slots, roster) and roster[day] == duty
  }
}

// From day `first` on, the roster fits the slots, and leads from each of the states to the next.
spec fn is_path(
  lookup: Table,
  slots: [Duties],
  states: [State],
  roster: [Duty],
  first: Int,
) -> Bool {
  0 <= first
    and roster.size == slots.size
    and states.size == slots.size + 1
    and every day in first..slots.size {
      slots[day].has(roster[day]) and lookup.cell(states[day], roster[day]) == states[day + 1]
    }
}

proof fn path_is_walked(lookup: Table, slots: [Duties], states: [State], roster: [Duty], day: Int) {
  require is_path(lookup, slots, states, roster, 0) and 0 <= day <= slots.size
  claim lookup.walk(states[0], roster, day) == states[day]

  if day > 0 { path_is_walked(lookup, slots, states, roster, day - 1) }
}

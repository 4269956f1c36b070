// Why following the choices gives the best roster. From any day on, no roster is worth more than
// its state's total, and the one that follows the choices is worth exactly that.
part of completion

spec fn total_at(totals: [Int?], state: Int) -> Int? {
  if 0 <= state < totals.size { totals[state] } else { none }
}

// The most that a day and those after it can be worth, if it has this duty.
spec fn total_with(lookup: Table, state: State, worth: [Int], later: [Int?], duty: Duty) -> Int? {
  next = lookup.cell(state, duty) else return none
  rest = total_at(later, next) else return none
  (worth.get(duty) else 0) + rest
}

// None of the slot's duties gives more than `total`.
spec fn is_bound(
  lookup: Table,
  state: State,
  slot: [Duty],
  worth: [Int],
  later: [Int?],
  total: Int?,
) -> Bool {
  every duty in slot {
    if total_with(lookup, state, worth, later, duty) is some(given) {
      total is some(most) and given <= most
    }
  }
}

// This is the earliest of the slot's duties that gives `total`.
spec fn is_first_to_give(
  lookup: Table,
  state: State,
  slot: [Duty],
  worth: [Int],
  later: [Int?],
  duty: Duty,
  total: Int?,
) -> Bool {
  slot.has(duty)
    and total is not none
    and total_with(lookup, state, worth, later, duty) == total
    and every other in slot {
      if total_with(lookup, state, worth, later, other) == total { duty <= other }
    }
}

spec fn are_chosen(
  lookup: Table,
  states: BitSet,
  slot: [Duty],
  worth: [Int],
  later: [Int?],
  totals: [Int?],
  choices: [BitSet],
) -> Bool {
  (every state: State {
    if states.has(state) {
      is_bound(lookup, state, slot, worth, later, total_at(totals, state))
    }
  })
    and every state: State {
      every duty: Duty {
        if duty < choices.size and choices[duty].has(state) {
          is_first_to_give(lookup, state, slot, worth, later, duty, total_at(totals, state))
        }
      }
    }
}

// What the pass back was given and what it found, with the totals of every day.
spec data Pass {
  lookup: Table,
  start: State,
  slots: List<Duties>,
  worth: Worth,
  mornings: List<BitSet>,
  totals: List<List<Int?>>,
  choices: List<Choices>,
}

spec fn Pass.is_done(self) -> Bool {
  days = @slots.size
  days <= @worth.size
    and @choices.size == days
    and @mornings.size == days + 1
    and are_mornings(@lookup, @start, @slots, @mornings)
    and @totals.size == days + 1
    and @lookup.is_closed()
    and @start < @lookup.rows.size
    and (every state in 0..@lookup.rows.size { total_at(@totals[days], state) == 0 })
    and every day in 0..days {
      are_chosen(
        @lookup,
        @mornings[day],
        @slots[day],
        @worth[day],
        @totals[day + 1],
        @totals[day],
        @choices[day],
      )
    }
}

// The roster goes through these states, and takes the duty that was chosen for each.
spec fn Pass.is_followed(self, states: [State], roster: [Duty]) -> Bool {
  roster.size <= @choices.size
    and states.size == roster.size + 1
    and states[0] == @start
    and every day in 0..roster.size {
      roster[day] < @choices[day].size
        and @choices[day][roster[day]].has(states[day])
        and @lookup.cell(states[day], roster[day]) == states[day + 1]
    }
}

proof fn total_is_not_beaten(pass: Pass, other: [Duty], day: Int) {
  require pass.is_done() and solves(pass.lookup, pass.start, pass.slots, other)
  require 0 <= day <= other.size
  claim pass.lookup.walk(pass.start, other, day) is some(state)
    and total_at(pass.totals[day], state) is some(most)
    and worth_from(pass.worth, other, day) <= most
  decreases other.size - day

  solution_reaches(pass.lookup, pass.start, pass.slots, other, day)
  if day < other.size { total_is_not_beaten(pass, other, day + 1) }
}

proof fn total_is_reached(pass: Pass, states: [State], roster: [Duty], day: Int) {
  require pass.is_done() and pass.is_followed(states, roster)
  require 0 <= day <= roster.size and roster.size == pass.slots.size
  claim total_at(pass.totals[day], states[day]) == worth_from(pass.worth, roster, day)
  decreases roster.size - day

  if day < roster.size { total_is_reached(pass, states, roster, day + 1) }
}

proof fn same_days_are_worth_the_same(
  pass: Pass,
  states: [State],
  roster: [Duty],
  other: [Duty],
  day: Int,
) {
  require pass.is_followed(states, roster) and 0 <= day <= roster.size and roster.size == other.size
  require agree_before(roster, other, day)
  claim pass.lookup.walk(pass.start, other, day) == states[day]
  claim worth_from(pass.worth, roster, 0) - worth_from(pass.worth, roster, day)
    == worth_from(pass.worth, other, 0) - worth_from(pass.worth, other, day)

  if day > 0 {
    same_days_are_worth_the_same(pass, states, roster, other, day - 1)
  }
}

proof fn followed_choices_win(pass: Pass, states: [State], roster: [Duty], other: [Duty]) {
  require pass.is_done() and pass.is_followed(states, roster) and roster.size == pass.slots.size
  require solves(pass.lookup, pass.start, pass.slots, other)
  claim is_no_worse(pass.worth, roster, other)

  total_is_reached(pass, states, roster, 0)  // So `other` can at best tie with it.
  total_is_not_beaten(pass, other, 0)
  if worth_from(pass.worth, roster, 0) > worth_from(pass.worth, other, 0) { return }
  prove every day in 0..roster.size {
    if agree_before(roster, other, day) { roster[day] <= other[day] }
  } by {
    same_days_are_worth_the_same(pass, states, roster, other, day)
    total_is_reached(pass, states, roster, day)
    total_is_not_beaten(pass, other, day + 1)
    solution_reaches(pass.lookup, pass.start, pass.slots, other, day)
    prove pass.mornings[day].has(states[day])
  }
}

proof fn followed_choices_solve(pass: Pass, states: [State], roster: [Duty]) {
  require pass.is_done() and pass.is_followed(states, roster) and roster.size == pass.slots.size
  claim solves(pass.lookup, pass.start, pass.slots, roster)

  path_is_walked(pass.lookup, pass.slots, states, roster, roster.size)
}

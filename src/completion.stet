// Finds the duties that can go on each day of a partial roster. A pass forward through the table
// finds the states that each day can begin in, and a pass back keeps those that can reach the end.
import bitset { BitSet }
import ./lookup { State, Table }
import ./rules { Duties, Duty }

part best_solution, proofs/best_solution, proofs/completion

pub type Outcome =
  | offers(List<Duties>)  // For each day, the duties that some whole roster has there.
  | stuck(day: Size)      // The days before this one can be filled, but not together with it.

// The roster gives each day one of the duties of its slot.
pub spec fn fits(slots: [Duties], roster: [Duty]) -> Bool {
  roster.size == slots.size and every day in 0..roster.size { slots[day].has(roster[day]) }
}

pub spec fn solves(lookup: Table, start: State, slots: [Duties], roster: [Duty]) -> Bool {
  fits(slots, roster) and lookup.accepts(start, roster)
}

pub spec fn is_solvable(lookup: Table, start: State, slots: [Duties]) -> Bool {
  any roster: List<Duty> { solves(lookup, start, slots, roster) }
}

pub spec fn is_outcome(lookup: Table, start: State, slots: [Duties], outcome: Outcome) -> Bool {
  (outcome is :offers(_)) == is_solvable(lookup, start, slots) and match outcome {
    :stuck(day) => day < slots.size
      and is_solvable(lookup, start, slots[..day])
      and not is_solvable(lookup, start, slots[..day + 1])
    :offers(offers) => offers.size == slots.size and every day in 0..slots.size {
      every duty: Duty {
        offers[day].has(duty)
          == any roster: List<Duty> { solves(lookup, start, slots, roster) and roster[day] == duty }
      }
    }
  }
}

// `slots` has the duties that each day could be given: one if it's decided, and all if it's blank.
pub fn complete(lookup: Table, start: State, slots: [Duties]) -> Outcome {
  claim is_outcome(lookup, start, slots, result)

  mornings = reached_mornings(lookup, start, slots)
  if mornings.size <= slots.size { return :stuck(mornings.size - 1) }
  var offers = List.filled(slots.size, Duties()), goals = mornings[slots.size]
  for day in reverse 0..slots.size {
    invariant offers.size == slots.size
    invariant every state: State {
      goals.has(state)
        == (reaches(lookup, start, slots, day, state) and finishes(lookup, slots, day, state))
    }

    invariant every later in day..slots.size {
      every duty: Duty {
        offers[later].has(duty) == is_on_a_way(lookup, start, slots, later, duty)
      }
    }

    states = mornings[day].list()
    prove every state: State {
      states.has(state) == reaches(lookup, start, slots, day, state)
    }

    prove every state in states {
      every duty in slots[day] {
        (lookup.cell(state, duty) is some(next) and goals.has(next))
          == goes_on(lookup, slots, day, state, duty)
      }
    }

    offers[day] =
      slots[day].filter(duty => states.any(state => leads_to(lookup, state, duty, goals)))
    goals = BitSet.of(
      states.filter(state => slots[day].any(duty => leads_to(lookup, state, duty, goals)))
    )
  }

  prove every day in 0..slots.size {
    every duty: Duty {
      is_on_a_way(lookup, start, slots, day, duty)
        == any roster: List<Duty> { solves(lookup, start, slots, roster) and roster[day] == duty }
    }
  } by {
    ways_are_solutions(lookup, start, slots, day, duty)
  }

  :offers(offers)
}

// Returns one way to fill the slots, if there is one.
pub fn any_solution(lookup: Table, start: State, slots: [Duties]) -> List<Duty>? {
  claim if result is some(roster) {
    solves(lookup, start, slots, roster)
  } else {
    not is_solvable(lookup, start, slots)
  }

  mornings = reached_mornings(lookup, start, slots)
  if mornings.size <= slots.size { return none }
  var roster = List<Duty>.filled(slots.size, 0)
  var states = List<State>.filled(slots.size + 1, mornings[slots.size].list()[0])
  for day in reverse 0..slots.size {
    // The days that have been filled lead to the end, from a state that the earlier ones can reach.
    invariant is_path(lookup, slots, states, roster, day)
    invariant reaches(lookup, start, slots, day, states[day])

    (state, duty) = step_into(lookup, mornings[day].list(), slots[day], states[day + 1])
    states[day] = state
    roster[day] = duty
  }

  proof path_is_walked(lookup, slots, states, roster, slots.size)
  roster
}

// Returns the states that each day can begin in, and then those that the roster can end in. It
// stops at the first day that can't be filled.
fn reached_mornings(lookup: Table, start: State, slots: [Duties]) -> List<BitSet> {
  claim 1 <= result.size <= slots.size + 1 and are_mornings(lookup, start, slots, result)
  claim (result.size > slots.size) == is_solvable(lookup, start, slots)
  claim if result.size <= slots.size {
    is_solvable(lookup, start, slots[..result.size - 1])
      and not is_solvable(lookup, start, slots[..result.size])
  }

  var mornings: List<BitSet> = [BitSet.of([start])]
  for day, slot in slots {
    invariant mornings.size == day + 1 and are_mornings(lookup, start, slots, mornings)

    next = successors(lookup, mornings[day].list(), slot)
    prove every state: State {
      next.has(state) == reaches(lookup, start, slots, day + 1, state)
    }

    if next.list().is_empty() {
      proof unreached_day_has_no_solution(lookup, start, slots, day + 1)
      proof reached_days_are_solvable(lookup, start, slots, day + 1)
      return mornings
    }

    prove reaches(lookup, start, slots, day + 1, next.list()[0])
    mornings.push(next)
  }

  mornings
}

// Returns one of the states, and a duty that leads from it to `goal`.
fn step_into(lookup: Table, states: [State], slot: Duties, goal: State) -> (State, Duty) {
  claim states.has(result.0) and slot.has(result.1) and lookup.cell(result.0, result.1) == goal

  for state in states {
    for duty in slot {
      if lookup.next(state, duty) == goal { return (state, duty) }
    }
  }

  panic("each morning's states are reached from the morning before")
}

fn successors(lookup: Table, states: [State], slot: Duties) -> BitSet {
  claim every next: State {
    result.has(next) == any state in states { steps_to(lookup, state, slot, next) }
  }

  var found = BitSet.new()
  for state in states {
    spec before = found
    for at, duty in slot {
      invariant every next: State {
        found.has(next) == (before.has(next) or steps_to(lookup, state, slot[..at], next))
      }

      if lookup.next(state, duty) is some(next) { found.add(next) }
    }
  }

  found
}

fn leads_to(lookup: Table, state: State, duty: Duty, goals: BitSet) -> Bool {
  claim result == (lookup.cell(state, duty) is some(next) and goals.has(next))

  lookup.next(state, duty) is some(next) and goals.has(next)
}

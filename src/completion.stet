// Finds the duties that can go on each day of a partial roster. A pass forward through the table
// finds the states that each day can begin in, and a pass back keeps those that can reach the end.
import bitset { BitSet }
import ./lookup { State, Table }
import ./rules { Duties, Duty }

part proofs/completion

pub type Outcome =
  | offers(List<Duties>)  // For each day, the duties that some whole roster has there.
  | stuck(day: Size)      // The days before this one can be filled, but not together with it.

// The roster gives each day one of the duties of its slot.
pub spec fn fits(slots: [Duties], roster: [Duty]) -> Bool {
  roster.size == slots.size and every day in 0..roster.size { slots[day].has(roster[day]) }
}

pub spec fn solves(lookup: Table, start: State, slots: [Duties], roster: [Duty]) -> Bool {
  fits(slots, roster) and lookup.accepts(start, roster)
}

pub spec fn is_solvable(lookup: Table, start: State, slots: [Duties]) -> Bool {
  any roster: List<Duty> { solves(lookup, start, slots, roster) }
}

// `slots` has the duties that each day could be given: one if it's decided, and all if it's blank.
pub fn complete(lookup: Table, start: State, slots: [Duties]) -> Outcome {
  claim (result is :offers(_)) == is_solvable(lookup, start, slots)
  claim if result is :stuck(day) {
    day < slots.size
      and is_solvable(lookup, start, slots[..day])
      and not is_solvable(lookup, start, slots[..day + 1])
  }

  claim if result is :offers(offers) {
    offers.size == slots.size and every day in 0..slots.size {
      every duty: Duty {
        offers[day].has(duty)
          == any roster: List<Duty> { solves(lookup, start, slots, roster) and roster[day] == duty }
      }
    }
  }

  var mornings: List<BitSet> = [BitSet.of([start])]
  for day, slot in slots {
    invariant mornings.size == day + 1 and are_mornings(lookup, start, slots, mornings)
    invariant any state: State { reaches(lookup, start, slots, day, state) }

    next = successors(lookup, mornings[day].list(), slot)
    prove every state: State {
      next.has(state) == reaches(lookup, start, slots, day + 1, state)
    }

    if next.list().is_empty() {
      proof unreached_day_has_no_solution(lookup, start, slots, day + 1)
      proof reached_days_are_solvable(lookup, start, slots, day)
      proof reached_days_are_solvable(lookup, start, slots, day + 1)
      return :stuck(day)
    }

    prove reaches(lookup, start, slots, day + 1, next.list()[0])
    mornings.push(next)
  }

  var offers = List.filled(slots.size, Duties()), goals = mornings[slots.size]
  for day in reverse 0..slots.size {
    invariant offers.size == slots.size
    invariant every state: State {
      goals.has(state)
        == (reaches(lookup, start, slots, day, state) and finishes(lookup, slots, day, state))
    }

    invariant every later in day..slots.size {
      every duty: Duty {
        offers[later].has(duty) == is_on_a_way(lookup, start, slots, later, duty)
      }
    }

    states = mornings[day].list()
    prove every state: State {
      states.has(state) == reaches(lookup, start, slots, day, state)
    }

    prove every state in states {
      every duty in slots[day] {
        (lookup.cell(state, duty) is some(next) and goals.has(next))
          == goes_on(lookup, slots, day, state, duty)
      }
    }

    offers[day] =
      slots[day].filter(duty => states.any(state => leads_to(lookup, state, duty, goals)))
    goals = BitSet.of(
      states.filter(state => slots[day].any(duty => leads_to(lookup, state, duty, goals)))
    )
  }

  proof reached_end_has_solution(lookup, start, slots)
  prove every day in 0..slots.size {
    every duty: Duty {
      is_on_a_way(lookup, start, slots, day, duty)
        == any roster: List<Duty> { solves(lookup, start, slots, roster) and roster[day] == duty }
    }
  } by {
    ways_are_solutions(lookup, start, slots, day, duty)
  }

  :offers(offers)
}

fn successors(lookup: Table, states: [State], slot: Duties) -> BitSet {
  claim every next: State {
    result.has(next) == any state in states { steps_to(lookup, state, slot, next) }
  }

  var found = BitSet.new()
  for state in states {
    spec before = found
    for at, duty in slot {
      invariant every next: State {
        found.has(next) == (before.has(next) or steps_to(lookup, state, slot[..at], next))
      }

      if lookup.next(state, duty) is some(next) { found.add(next) }
    }
  }

  found
}

fn leads_to(lookup: Table, state: State, duty: Duty, goals: BitSet) -> Bool {
  claim result == (lookup.cell(state, duty) is some(next) and goals.has(next))

  lookup.next(state, duty) is some(next) and goals.has(next)
}

// Finds the duties that can go on each day of a partial roster. A pass forward through the table
// finds the states that each day can begin in, and a pass back keeps those that can reach the end.
import bitset { BitSet }
import ./lookup { State, Table }
import ./rules { Duties, Duty }

pub type Outcome =
  | offers(List<Duties>)  // For each day, the duties that some whole roster has there.
  | stuck(day: Size)      // The days before this one can be filled, but not together with it.

// `slots` has the duties that each day could be given: one if it's decided, and all if it's blank.
pub fn complete(lookup: Table, start: State, slots: [Duties]) -> Outcome {
  var mornings: List<BitSet> = [BitSet.of([start])]
  for day, slot in slots {
    next = successors(lookup, mornings[day].list(), slot)
    if next.list().is_empty() { return :stuck(day) }
    mornings.push(next)
  }

  var offers = List.filled(slots.size, Duties()), goals = mornings[slots.size]
  for day in reverse 0..slots.size {
    states = mornings[day].list()
    offers[day] =
      slots[day].filter(duty => states.any(state => leads_to(lookup, state, duty, goals)))
    goals = BitSet.of(
      states.filter(state => slots[day].any(duty => leads_to(lookup, state, duty, goals)))
    )
  }

  :offers(offers)
}

fn successors(lookup: Table, states: [State], slot: Duties) -> BitSet {
  var found = BitSet.new()
  for state in states {
    for duty in slot {
      if lookup.next(state, duty) is some(next) { found.add(next) }
    }
  }

  found
}

fn leads_to(lookup: Table, state: State, duty: Duty, goals: BitSet) -> Bool {
  lookup.next(state, duty) is some(next) and goals.has(next)
}

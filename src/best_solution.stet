// Finds the best way to fill a partial roster. A pass back through the days finds the most that the
// rest of the roster can be worth from each state, and the duty to take there.
part of completion

// For each day, what each duty is worth on it.
pub type Worth = List<List<Int>>

// A duty to take, and the most that it and the later days can be worth.
data Choice { duty: Duty, total: Int }

// For each duty, the states in which it's one day's best choice. A table can have millions of
// states, so this is all that's kept for each day, and not their totals.
type Choices = List<BitSet>

// Returns the way to fill the slots that's worth most, if there's any way. Of two that are worth
// the same, it takes the one with the earlier duty where they first differ.
pub fn best_solution(lookup: Table, start: State, slots: [Duties], worth: Worth) -> List<Duty>? {
  mornings = reached_mornings(lookup, start, slots)
  if mornings.size <= slots.size { return none }
  var choices = List.filled(slots.size, Choices())
  var totals = List<Int?>.filled(lookup.rows.size, 0), later = copy totals
  for day in reverse 0..slots.size {
    swap(edit totals, edit later)
    choices[day] = choose(lookup, mornings[day].list(), slots[day], worth[day], later, edit totals)
  }

  var roster = List<Duty>(), state = start
  for day in 0..slots.size {
    duty = choices[day].find_where(states => states.has(state)) else panic("there's a way on")
    state = lookup.next(state, duty) else panic("only an allowed duty is chosen")
    roster.push(duty)
  }

  roster
}

// Makes one day's choice for each of the states, and sets their totals. `later` has the next day's
// totals. A total is none if the roster can't be finished from that state.
fn choose(
  lookup: Table,
  states: [State],
  slot: Duties,
  worth: [Int],
  later: [Int?],
  edit totals: List<Int?>,
) -> Choices {
  var choices = Choices.filled(worth.size, BitSet.new())
  for state in states {
    best = best_choice(lookup, state, slot, worth, later)
    totals[state] = best?.total
    if best is some(choice) { choices[choice.duty].add(state) }
  }

  choices
}

fn best_choice(lookup: Table, state: State, slot: Duties, worth: [Int], later: [Int?]) -> Choice? {
  var best: Choice? = none
  for duty in slot {
    next = lookup.next(state, duty) else continue
    rest = later[next] else continue
    choice = Choice { duty, total: worth[duty] + rest }
    if best is some(other) and not choice.beats(other) { continue }
    best = choice
  }

  best
}

fn Choice.beats(self, other: Choice) -> Bool {
  @total > other.total or (@total == other.total and @duty < other.duty)
}

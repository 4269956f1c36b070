// Finds the best way to fill a partial roster. A pass back through the days finds the most that the
// rest of the roster can be worth from each state, and the duty to take there.
part of completion

// For each day, what each duty is worth on it.
pub type Worth = List<List<Int>>

// A duty to take, and the most that it and the later days can be worth.
data Choice { duty: Duty, total: Int }

// For each duty, the states in which it's one day's best choice. A table can have millions of
// states, so this is all that's kept for each day, and not their totals.
type Choices = List<BitSet>

// What the roster is worth from `day` on.
pub spec fn worth_from(worth: [List<Int>], roster: [Duty], day: Int) -> Int {
  decreases roster.size - day

  if day < 0 or day >= roster.size or day >= worth.size { return 0 }
  (worth[day].get(roster[day]) else 0) + worth_from(worth, roster, day + 1)
}

pub spec fn agree_before(roster: [Duty], other: [Duty], end: Int) -> Bool {
  end <= roster.size and end <= other.size and every day in 0..end { roster[day] == other[day] }
}

// If the two rosters differ, `roster` has the earlier duty where they first do.
pub spec fn comes_first(roster: [Duty], other: [Duty]) -> Bool {
  roster.size == other.size and every day in 0..roster.size {
    if agree_before(roster, other, day) { roster[day] <= other[day] }
  }
}

pub spec fn is_no_worse(worth: [List<Int>], roster: [Duty], other: [Duty]) -> Bool {
  lead = worth_from(worth, roster, 0) - worth_from(worth, other, 0)
  lead > 0 or (lead == 0 and comes_first(roster, other))
}

// Returns the way to fill the slots that's worth most, if there's any way. Of two that are worth
// the same, it takes the one with the earlier duty where they first differ.
pub fn best_solution(lookup: Table, start: State, slots: [Duties], worth: Worth) -> List<Duty>? {
  proved require lookup.is_closed() and start < lookup.rows.size
  require slots.size <= worth.size
  claim (result is not none) == is_solvable(lookup, start, slots)
  claim if result is some(best) {
    solves(lookup, start, slots, best) and every other: List<Duty> {
      if solves(lookup, start, slots, other) { is_no_worse(worth, best, other) }
    }
  }

  mornings = reached_mornings(lookup, start, slots)
  if mornings.size <= slots.size { return none }
  var choices = List.filled(slots.size, Choices())
  var totals = List<Int?>.filled(lookup.rows.size, 0), later = copy totals
  spec var kept = range_list(0, slots.size + 1).map(_ => totals)
  for day in reverse 0..slots.size {
    invariant choices.size == slots.size and kept.size == slots.size + 1 and kept[day] == totals
    invariant every state in 0..lookup.rows.size { total_at(kept[slots.size], state) == 0 }
    invariant every at in day..slots.size {
      are_chosen(lookup, mornings[at], slots[at], worth[at], kept[at + 1], kept[at], choices[at])
    }

    swap(edit totals, edit later)
    choices[day] = choose(lookup, mornings[day], slots[day], worth[day], later, edit totals)
    spec kept = kept.with_item_at(day, totals)
  }

  var roster = List<Duty>(), state = start
  spec pass = Pass { lookup, start, slots, worth, mornings, totals: kept, choices }
  spec var path: List<State> = [start]
  for day in 0..slots.size {
    invariant roster.size == day and pass.is_followed(path, roster) and path[day] == state

    duty = choices[day].find_where(states => states.has(state)) else panic("there's a way on")
    state = lookup.next(state, duty) else panic("only an allowed duty is chosen")
    roster.push(duty)
    spec path = path + [state]
  }

  proof followed_choices_solve(pass, path, roster)
  prove every other: List<Duty> {
    if solves(lookup, start, slots, other) { is_no_worse(worth, roster, other) }
  } by {
    followed_choices_win(pass, path, roster, other)
  }

  roster
}

// Makes one day's choice for each of the states, and sets their totals. `later` has the next day's
// totals. A total is none if the roster can't be finished from that state.
fn choose(
  lookup: Table,
  states: BitSet,
  slot: Duties,
  worth: [Int],
  later: [Int?],
  edit totals: List<Int?>,
) -> Choices {
  claim are_chosen(lookup, states, slot, worth, later, totals, result)

  var choices = Choices.filled(worth.size, BitSet.new())
  listed = states.list()
  for at, state in listed {
    invariant every done in listed[..at] {
      is_bound(lookup, done, slot, worth, later, total_at(totals, done))
    }

    invariant every done: State {
      every duty: Duty {
        if duty < choices.size and choices[duty].has(done) {
          is_bound(lookup, done, slot, worth, later, total_at(totals, done))
            and is_first_to_give(lookup, done, slot, worth, later, duty, total_at(totals, done))
        }
      }
    }

    best = best_choice(lookup, state, slot, worth, later)
    totals[state] = best?.total
    if best is some(choice) { choices[choice.duty].add(state) }
  }

  choices
}

fn best_choice(lookup: Table, state: State, slot: Duties, worth: [Int], later: [Int?]) -> Choice? {
  claim is_bound(lookup, state, slot, worth, later, result?.total)
  claim if result is some(found) {
    is_first_to_give(lookup, state, slot, worth, later, found.duty, found.total)
  }

  var best: Choice? = none
  for duty in slot {
    next = lookup.next(state, duty) else continue
    rest = later[next] else continue
    choice = Choice { duty, total: worth[duty] + rest }
    if best is some(other) and not choice.beats(other) { continue }
    best = choice
  }

  best
}

fn Choice.beats(self, other: Choice) -> Bool {
  @total > other.total or (@total == other.total and @duty < other.duty)
}

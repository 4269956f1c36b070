// Why a table is the smallest possible if its states can all be reached, and no two have the same
// future choices.
part of lookup

// A walk can stop after `first`, and go on from there.
pub proof fn walk_joined(lookup: Table, start: State, first: [Duty], second: [Duty], count: Int) {
  require 0 <= count <= second.size
  claim lookup.walk(start, first + second, first.size + count)
    == if lookup.walk(start, first, first.size) is some(state) {
      lookup.walk(state, second, count)
    } else {
      none
    }

  if count > 0 { walk_joined(lookup, start, first, second, count - 1) }
}

pub proof fn same_futures_stay_same(one: Table, a: State, other: Table, b: State, days: [Duty]) {
  require one.has_same_future(a, other, b)
  claim if one.walk(a, days, days.size) is some(next_a) {
    other.walk(b, days, days.size) is some(next_b) and one.has_same_future(next_a, other, next_b)
  } else {
    other.walk(b, days, days.size) is none
  }

  next_a = one.walk(a, days, days.size) else return
  next_b = other.walk(b, days, days.size) else return
  prove every roster: AnyRoster {
    one.accepts(next_a, roster.days) == other.accepts(next_b, roster.days)
  } by {
    walk_joined(one, a, days, roster.days, roster.days.size)
  }
}

pub proof fn next_state_is_reachable(lookup: Table, state: State, duty: Duty) {
  require lookup.is_reachable(state)
  claim if lookup.cell(state, duty) is some(next) { lookup.is_reachable(next) }

  next = lookup.cell(state, duty) else return
  prove every start in lookup.starts {
    every roster: AnyRoster {
      if lookup.walk(start, roster.days, roster.days.size) == state { lookup.is_reachable(next) }
    }
  } by {
    walk_joined(lookup, start, roster.days, [duty], 1)
  }
}

// The first of the other table's states that has the same future as this one.
spec fn twin(one: Table, state: Int, other: Table) -> Int? {
  if state < 0 or state >= one.rows.size { return none }
  range_list(0, other.rows.size)
    .find_where(candidate => one.has_same_future(state, other, candidate))
}

proof fn reachable_state_has_twin(one: Table, state: State, other: Table) {
  require state < one.rows.size
    and one.is_reachable(state)
    and other.is_closed()
    and one.is_equivalent_to(other)
  claim twin(one, state, other) is not none

  prove every index in 0..one.starts.size {
    every roster: AnyRoster {
      if one.walk(one.starts[index], roster.days, roster.days.size) == state {
        twin(one, state, other) is not none
      }
    }
  } by {
    same_futures_stay_same(one, one.starts[index], other, other.starts[index], roster.days)
    if other.walk(other.starts[index], roster.days, roster.days.size) is some(found) {
      prove one.has_same_future(state, other, range_list(0, other.rows.size)[found])
    }
  }
}

// Any equivalent table needs a twin for each state, and no two states can share a twin.
pub proof fn no_table_is_smaller(one: Table) {
  require one.has_distinct_futures() and one.has_no_unused_state()
  claim one.is_smallest()

  prove every other: Table {
    if other.is_closed() and one.is_equivalent_to(other) { one.rows.size <= other.rows.size }
  } by {
    prove every state in 0..one.rows.size {
      twin(one, state, other) is some(found)
        and 0 <= found < other.rows.size
        and one.has_same_future(state, other, found)
    } by {
      reachable_state_has_twin(one, state, other)
    }

    pigeonhole_in_range(
      range_list(0, one.rows.size),
      state => twin(one, state, other) else 0,
      0,
      other.rows.size,
    )
  }
}

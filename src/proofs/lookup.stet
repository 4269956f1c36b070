// What follows from two states having the same future choices.
part of lookup

// A walk can stop after `first`, and go on from there.
pub proof fn walk_joined(lookup: Table, start: State, first: [Duty], second: [Duty], count: Int) {
  require 0 <= count <= second.size
  claim lookup.walk(start, first + second, first.size + count)
    == if lookup.walk(start, first, first.size) is some(state) {
      lookup.walk(state, second, count)
    } else {
      none
    }

  if count > 0 { walk_joined(lookup, start, first, second, count - 1) }
}

pub proof fn same_futures_stay_same(one: Table, a: State, other: Table, b: State, days: [Duty]) {
  require one.has_same_future(a, other, b)
  claim if one.walk(a, days, days.size) is some(next_a) {
    other.walk(b, days, days.size) is some(next_b) and one.has_same_future(next_a, other, next_b)
  } else {
    other.walk(b, days, days.size) is none
  }

  first = AnyRoster { days }
  prove one.accepts(a, first.days) == other.accepts(b, first.days)
  next_a = one.walk(a, days, days.size) else return
  next_b = other.walk(b, days, days.size) else return
  prove every roster: AnyRoster {
    one.accepts(next_a, roster.days) == other.accepts(next_b, roster.days)
  } by {
    walk_joined(one, a, days, roster.days, roster.days.size)
    walk_joined(other, b, days, roster.days, roster.days.size)
    whole = AnyRoster { days: days + roster.days }
    prove one.accepts(a, whole.days) == other.accepts(b, whole.days)
  }
}

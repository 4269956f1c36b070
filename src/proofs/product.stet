// Why the combined table is exact: each state stands for a counter of each rule, and a walk through
// the table replays them all.
part of product

spec fn is_after(rules: [Rule], past: [Duty], counters: [Counter]) -> Bool {
  counters.size == rules.size and every index in 0..rules.size {
    counters[index] == counter.replay(rules[index], Counter {}, past, past.size)
  }
}

spec fn is_step(rules: [Rule], counters: [Counter], duty: Duty, next: [Counter]) -> Bool {
  rules.size <= counters.size and next.size == rules.size and every index in 0..rules.size {
    counter.allows(rules[index], counters[index], duty)
      and next[index] == counter.step(rules[index], counters[index], duty)
  }
}

spec fn is_refused(rules: [Rule], counters: [Counter], duty: Duty) -> Bool {
  any index in 0..min(rules.size, counters.size) {
    not counter.allows(rules[index], counters[index], duty)
  }
}

spec fn is_row(
  rules: [Rule],
  duty_count: Size,
  found: [Counters],
  state: Int,
  row: [State?],
) -> Bool {
  0 <= state < found.size and row.size == duty_count and every duty in 0..row.size {
    if row[duty] is some(next) {
      next < found.size and is_step(rules, found[state], duty, found[next])
    } else {
      is_refused(rules, found[state], duty)
    }
  }
}

spec fn are_rows(rules: [Rule], duty_count: Size, found: [Counters], rows: [Row]) -> Bool {
  every state in 0..rows.size { is_row(rules, duty_count, found, state, rows[state]) }
}

spec fn are_starts(rules: [Rule], pasts: [List<Duty>], found: [Counters], starts: [State]) -> Bool {
  starts.size <= pasts.size and every index in 0..starts.size {
    starts[index] < found.size and is_after(rules, pasts[index], found[starts[index]])
  }
}

spec fn is_permitted_day(
  rules: [Rule],
  duty_count: Int,
  past: [Duty],
  roster: [Duty],
  day: Int,
) -> Bool {
  0 <= day < roster.size
    and roster[day] < duty_count
    and every rule in rules { not breaks(rule, past + roster, past.size + day) }
}

proof fn walk_replays(
  rules: [Rule],
  found: [Counters],
  combined: Table,
  start: State,
  past: [Duty],
  roster: [Duty],
  count: Int,
) {
  require combined.rows.size == found.size
    and are_rows(rules, combined.duty_count, found, combined.rows)
  require start < found.size and is_after(rules, past, found[start])
  require 0 <= count <= roster.size
  claim (combined.walk(start, roster, count) is not none) == every day in 0..count {
    is_permitted_day(rules, combined.duty_count, past, roster, day)
  }

  claim if combined.walk(start, roster, count) is some(state) {
    state < found.size and found[state].size == rules.size and every index in 0..rules.size {
      found[state][index]
        == counter.replay(rules[index], Counter {}, past + roster, past.size + count)
    }
  }

  if count == 0 { return }

  day = count - 1
  walk_replays(rules, found, combined, start, past, roster, day)
  if combined.walk(start, roster, day) is some(state) {
    prove every index in 0..rules.size {
      counter.allows(rules[index], found[state][index], roster[day])
        == not breaks(rules[index], past + roster, past.size + day)
    } by {
      counter.matches_rule(rules[index], past + roster, past.size + day)
    }
  }
}

proof fn product_is_exact(rules: [Rule], pasts: [List<Duty>], found: [Counters], combined: Table) {
  require combined.rows.size == found.size
    and are_rows(rules, combined.duty_count, found, combined.rows)
  require combined.starts.size == pasts.size and are_starts(rules, pasts, found, combined.starts)
  claim combined.is_exact(rules, combined.duty_count, pasts)

  prove every index in 0..pasts.size {
    every roster: List<Duty> {
      combined.accepts(combined.starts[index], roster)
        == permits(rules, combined.duty_count, pasts[index], roster)
    }
  } by {
    walk_replays(rules, found, combined, combined.starts[index], pasts[index], roster, roster.size)
  }
}

spec fn leads_to(row: [State?], state: Int) -> Bool {
  any duty in 0..row.size { row[duty] is some(next) and next == state }
}

// The state is a start, or an earlier state leads to it.
spec fn has_way_in(starts: [State], rows: [Row], state: State) -> Bool {
  starts.has(state) or any earlier in 0..min(state, rows.size) { leads_to(rows[earlier], state) }
}

proof fn ways_in_reach(combined: Table, state: State) {
  require every other in 0..combined.rows.size { has_way_in(combined.starts, combined.rows, other) }
  require state < combined.rows.size
  claim combined.is_reachable(state)
  decreases state

  no_days = AnyRoster { days: [] }
  prove combined.walk(state, no_days.days, no_days.days.size) == state
  prove every earlier in 0..state {
    every duty in 0..combined.rows[earlier].size {
      if combined.cell(earlier, duty) == state { combined.is_reachable(state) }
    }
  } by {
    ways_in_reach(combined, earlier)
    next_state_is_reachable(combined, earlier, duty)
  }
}

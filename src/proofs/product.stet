// Why the combined table is exact: a walk through it walks the old table and replays the counter.
part of product

spec fn is_step(lookup: Table, rule: Rule, pair: Pair, duty: Duty, next: Pair) -> Bool {
  lookup.cell(pair.state, duty) == next.state
    and counter.allows(rule, pair.counter, duty)
    and next.counter == counter.step(rule, pair.counter, duty)
}

spec fn is_refused(lookup: Table, rule: Rule, pair: Pair, duty: Duty) -> Bool {
  lookup.cell(pair.state, duty) is none or not counter.allows(rule, pair.counter, duty)
}

spec fn is_row(lookup: Table, rule: Rule, found: [Pair], state: Int, row: [State?]) -> Bool {
  0 <= state < found.size
    and (every duty: Duty {
      if duty >= row.size { lookup.cell(found[state].state, duty) is none }
    })
    and every duty in 0..row.size {
      if row[duty] is some(next) {
        next < found.size and is_step(lookup, rule, found[state], duty, found[next])
      } else {
        is_refused(lookup, rule, found[state], duty)
      }
    }
}

spec fn are_rows(lookup: Table, rule: Rule, found: [Pair], rows: [Row]) -> Bool {
  every state in 0..rows.size { is_row(lookup, rule, found, state, rows[state]) }
}

spec fn is_after(rule: Rule, past: [Duty], pair: Pair) -> Bool {
  pair.counter == counter.replay(rule, Counter {}, past, past.size)
}

spec fn are_starts(
  lookup: Table,
  rule: Rule,
  pasts: [List<Duty>],
  found: [Pair],
  starts: [State],
) -> Bool {
  starts.size <= min(pasts.size, lookup.starts.size) and every index in 0..starts.size {
    starts[index] < found.size
      and found[starts[index]].state == lookup.starts[index]
      and is_after(rule, pasts[index], found[starts[index]])
  }
}

proof fn walk_replays(
  lookup: Table,
  rule: Rule,
  found: [Pair],
  combined: Table,
  start: State,
  past: [Duty],
  roster: [Duty],
  count: Int,
) {
  require combined.rows.size == found.size and are_rows(lookup, rule, found, combined.rows)
  require start < found.size and is_after(rule, past, found[start])
  require 0 <= count <= roster.size
  claim (combined.walk(start, roster, count) is not none)
    == (lookup.walk(found[start].state, roster, count) is not none
      and every day in 0..count { not breaks(rule, past + roster, past.size + day) })

  claim if combined.walk(start, roster, count) is some(state) {
    state < found.size
      and lookup.walk(found[start].state, roster, count) == found[state].state
      and found[state].counter == counter.replay(rule, Counter {}, past + roster, past.size + count)
  }

  if count == 0 { return }

  walk_replays(lookup, rule, found, combined, start, past, roster, count - 1)
  counter.matches_rule(rule, past + roster, past.size + count - 1)
}

proof fn product_is_exact(
  lookup: Table,
  rule: Rule,
  pasts: [List<Duty>],
  found: [Pair],
  combined: Table,
) {
  require combined.rows.size == found.size and are_rows(lookup, rule, found, combined.rows)
  require combined.starts.size == pasts.size and lookup.starts.size == pasts.size
  require are_starts(lookup, rule, pasts, found, combined.starts)
  claim adds_rule(lookup, rule, pasts, combined)

  prove every index in 0..pasts.size {
    every roster: AnyRoster {
      combined.accepts(combined.starts[index], roster.days)
        == (lookup.accepts(lookup.starts[index], roster.days) and every day in 0..roster.days.size {
          not breaks(rule, pasts[index] + roster.days, pasts[index].size + day)
        })
    }
  } by {
    walk_replays(
      lookup,
      rule,
      found,
      combined,
      combined.starts[index],
      pasts[index],
      roster.days,
      roster.days.size,
    )
  }
}

spec fn leads_to(row: [State?], state: Int) -> Bool {
  any duty in 0..row.size { row[duty] is some(next) and next == state }
}

// The state is a start, or an earlier state leads to it.
spec fn has_way_in(starts: [State], rows: [Row], state: State) -> Bool {
  starts.has(state) or any earlier in 0..min(state, rows.size) { leads_to(rows[earlier], state) }
}

proof fn ways_in_reach(combined: Table, state: State) {
  require every other in 0..combined.rows.size { has_way_in(combined.starts, combined.rows, other) }
  require state < combined.rows.size
  claim combined.is_reachable(state)
  decreases state

  no_days = AnyRoster { days: [] }
  prove combined.walk(state, no_days.days, no_days.days.size) == state
  prove every earlier in 0..state {
    every duty in 0..combined.rows[earlier].size {
      if combined.cell(earlier, duty) == state { combined.is_reachable(state) }
    }
  } by {
    ways_in_reach(combined, earlier)
    next_state_is_reachable(combined, earlier, duty)
  }
}

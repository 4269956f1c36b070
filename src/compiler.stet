// Turns rules into their smallest lookup table.
import ./lookup { AnyRoster, Row, Table, no_table_is_smaller }
import ./merge
import ./product
import ./rules { Duty, Rule }

// Each of `pasts` is the days that someone has had since they were fresh, and gets a start state.
pub fn compile(rules: [Rule], duty_count: Size, pasts: [List<Duty>]) -> Table {
  require not pasts.is_empty()
  claim result.is_exact(rules, duty_count, pasts) and result.is_closed()
  claim result.has_distinct_futures() and result.is_smallest()

  // States are merged after each rule, since rules that share a debt can have millions of
  // combinations and only a few futures.
  ordered = rules.sorted_by(rule => leeway(rule, duty_count))
  var lookup = without_rules(duty_count, pasts)
  for done, rule in ordered {
    invariant lookup.is_exact(ordered[..done], duty_count, pasts)

    lookup = merge.minimize(product.combine(lookup, rule, pasts))
  }

  proof no_table_is_smaller(lookup)
  lookup
}

// Returns how many duties may be taken while the rule is owed days. Debts that can wait are what
// multiply the states, so they're added after the stricter rules that may cut them short.
fn leeway(rule: Rule, duty_count: Size) -> Int {
  if rule is :follow_up(follow_up) { duty_count - follow_up.held_back.size } else { 0 }
}

// Returns the table that allows every duty on every day.
fn without_rules(duty_count: Size, pasts: [List<Duty>]) -> Table {
  require not pasts.is_empty()
  claim result.is_exact([], duty_count, pasts) and result.is_closed()
  claim result.has_distinct_futures() and result.has_no_unused_state()

  lookup = Table {
    duty_count,
    rows: [Row.filled(duty_count, 0)],
    starts: List.filled(pasts.size, 0),
  }

  prove every roster: AnyRoster {
    lookup.accepts(0, roster.days) == every duty in roster.days { duty < duty_count }
  } by {
    walk_stays_put(lookup, roster.days, roster.days.size)
  }

  spec no_days = AnyRoster { days: [] }
  prove lookup.walk(lookup.starts[0], no_days.days, no_days.days.size) == 0
  lookup
}

proof fn walk_stays_put(lookup: Table, roster: [Duty], count: Int) {
  require lookup.rows.size == 1 and every cell in lookup.rows[0] { cell == 0 }
  require 0 <= count <= roster.size
  claim if every day in 0..count { roster[day] < lookup.rows[0].size } {
    lookup.walk(0, roster, count) == 0
  } else {
    lookup.walk(0, roster, count) is none
  }

  if count > 0 { walk_stays_put(lookup, roster, count - 1) }
}

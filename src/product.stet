// Combines the rules' counter machines into one table. Its states are the combinations of counters
// that can really be reached, which are usually a tiny share of them all.
import ./counter { Counter }
import ./lookup { AnyRoster, Row, State, Table, next_state_is_reachable }
import ./rules { Duty, Rule, breaks, permits }

part proofs/product

// A counter for each rule.
type Counters = List<Counter>

// The states that have been found, numbered in that order.
type Found { counters: List<Counters> = [], states: Map<Counters, State> = Map() }
  claim every counters, state in @states { state < @counters.size and @counters[state] == counters }

fn Found.state_of(edit self, counters: Counters) -> State {
  claim result < @counters.size and @counters[result] == counters
  claim @counters == old @counters or @counters == old @counters + [counters]

  if @states.get(counters) is some(state) { return state }
  state = @counters.size
  @states[counters] = state
  @counters.push(counters)
  state
}

fn counters_after(rules: [Rule], past: [Duty]) -> Counters {
  claim is_after(rules, past, result)

  rules.map(rule => counter.after(rule, past))
}

// Returns the counters after `duty`, or none if some rule forbids it.
fn advance(rules: [Rule], counters: Counters, duty: Duty) -> Counters? {
  claim if result is some(next) {
    is_step(rules, counters, duty, next)
  } else {
    is_refused(rules, counters, duty)
  }

  var next = Counters()
  for index, rule in rules {
    if not counter.allows(rule, counters[index], duty) { return none }
    next.push(counter.step(rule, counters[index], duty))
  }

  next
}

fn Found.row_of(edit self, rules: [Rule], duty_count: Size, state: State) -> Row {
  require state < @counters.size
  claim (old @counters).is_prefix_of(@counters)
  claim is_row(rules, duty_count, @counters, state, result)
  claim every added in (old @counters).size..@counters.size { leads_to(result, added) }

  var row = Row()
  for duty in 0..duty_count {
    invariant every added in (old @counters).size..@counters.size { leads_to(row, added) }

    next = advance(rules, @counters[state], duty)
    row.push(if next is some(counters) { @state_of(counters) } else { none })
  }

  row
}

// Each of `pasts` is the days that someone has had since they were fresh. It may break the rules.
pub fn combine(rules: [Rule], duty_count: Size, pasts: [List<Duty>]) -> Table {
  claim result.is_exact(rules, duty_count, pasts)
  claim result.is_closed() and result.has_no_unused_state()

  var found = Found {}, starts = List<State>(), rows = List<Row>()
  for index, past in pasts {
    invariant starts.size == index and are_starts(rules, pasts, found.counters, starts)

    starts.push(found.state_of(counters_after(rules, past)))
  }

  while rows.size < found.counters.size {
    // Finding more states never changes what the finished rows mean.
    invariant rows.size <= found.counters.size and are_rows(rules, duty_count, found.counters, rows)
    invariant every state in 0..found.counters.size { has_way_in(starts, rows, state) }

    rows.push(found.row_of(rules, duty_count, rows.size))
  }

  combined = Table { duty_count, rows, starts }
  proof product_is_exact(rules, pasts, found.counters, combined)
  prove every state in 0..combined.rows.size { combined.is_reachable(state) } by {
    ways_in_reach(combined, state)
  }

  combined
}

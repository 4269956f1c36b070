// Combines a table with one more rule's counter machine. The new states are the pairs of an old
// state and a counter that can really be reached, which are usually a small share of them all.
import ./counter { Counter }
import ./lookup { AnyRoster, Row, State, Table, next_state_is_reachable }
import ./rules { Duty, Rule, breaks }

part proofs/product

data Pair { state: State, counter: Counter }

// The states that have been found, numbered in that order.
type Found { pairs: List<Pair> = [], states: Map<Pair, State> = Map() }
  claim every pair, state in @states { state < @pairs.size and @pairs[state] == pair }

fn Found.state_of(edit self, pair: Pair) -> State {
  claim result < @pairs.size and @pairs[result] == pair
  claim @pairs == old @pairs or @pairs == old @pairs + [pair]

  if @states.get(pair) is some(state) { return state }
  state = @pairs.size
  @states[pair] = state
  @pairs.push(pair)
  state
}

// Returns the pair after `duty`, or none if the table or the rule forbids it.
fn advance(lookup: Table, rule: Rule, pair: Pair, duty: Duty) -> Pair? {
  claim if result is some(next) {
    is_step(lookup, rule, pair, duty, next)
  } else {
    is_refused(lookup, rule, pair, duty)
  }

  state = try lookup.next(pair.state, duty)
  if not counter.allows(rule, pair.counter, duty) { return none }
  Pair { state, counter: counter.step(rule, pair.counter, duty) }
}

fn Found.row_of(edit self, lookup: Table, rule: Rule, state: State) -> Row {
  require state < @pairs.size
  claim (old @pairs).is_prefix_of(@pairs)
  claim is_row(lookup, rule, @pairs, state, result)
  claim every added in (old @pairs).size..@pairs.size { leads_to(result, added) }

  pair = @pairs[state]
  var row = Row()
  for duty in 0..lookup.rows[pair.state].size {
    row.push(if advance(lookup, rule, pair, duty) is some(next) { @state_of(next) } else { none })
  }

  row
}

// Each of the table's starts has one of `pasts`: the days that someone has had since they were
// fresh. It may break the rules.
pub fn combine(lookup: Table, rule: Rule, pasts: [List<Duty>]) -> Table {
  require lookup.starts.size == pasts.size
  claim adds_rule(lookup, rule, pasts, result)
  claim result.is_closed() and result.has_no_unused_state()

  var found = Found {}, starts = List<State>(), rows = List<Row>()
  for index, past in pasts {
    invariant starts.size == index and are_starts(lookup, rule, pasts, found.pairs, starts)

    start = Pair { state: lookup.starts[index], counter: counter.after(rule, past) }
    starts.push(found.state_of(start))
  }

  while rows.size < found.pairs.size {
    // Finding more states never changes what the finished rows mean.
    invariant rows.size <= found.pairs.size and are_rows(lookup, rule, found.pairs, rows)
    invariant every state in 0..found.pairs.size { has_way_in(starts, rows, state) }

    rows.push(found.row_of(lookup, rule, rows.size))
  }

  combined = Table { duty_count: lookup.duty_count, rows, starts }
  proof product_is_exact(lookup, rule, pasts, found.pairs, combined)
  prove every state in 0..combined.rows.size { combined.is_reachable(state) } by {
    ways_in_reach(combined, state)
  }

  combined
}

// From each start, `combined` accepts just those of the table's rosters that keep to the rule.
pub spec fn adds_rule(lookup: Table, rule: Rule, pasts: [List<Duty>], combined: Table) -> Bool {
  combined.starts.size == pasts.size
    and lookup.starts.size == pasts.size
    and every index in 0..pasts.size {
      every roster: AnyRoster {
        combined.accepts(combined.starts[index], roster.days)
          == (lookup.accepts(lookup.starts[index], roster.days)
            and every day in 0..roster.days.size {
              not breaks(rule, pasts[index] + roster.days, pasts[index].size + day)
            })
      }
    }
}

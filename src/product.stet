// Combines the rules' counter machines into one table. Its states are the combinations of counters
// that can really be reached, which are usually a tiny share of them all.
import ./counter { Counter }
import ./lookup { Row, State, Table }
import ./rules { Duty, Rule }

// A counter for each rule.
type Counters = List<Counter>

// The states that have been found, numbered in that order.
type Found { counters: List<Counters> = [], states: Map<Counters, State> = Map() }

fn Found.state_of(edit self, counters: Counters) -> State {
  if @states.get(counters) is some(state) { return state }
  state = @counters.size
  @states[counters] = state
  @counters.push(counters)
  state
}

// Returns the counters after `duty`, or none if some rule forbids it.
fn advance(rules: [Rule], counters: Counters, duty: Duty) -> Counters? {
  var next = Counters()
  for index, rule in rules {
    if not counter.allows(rule, counters[index], duty) { return none }
    next.push(counter.step(rule, counters[index], duty))
  }

  next
}

fn Found.row_of(edit self, rules: [Rule], duty_count: Size, state: State) -> Row {
  var row = Row()
  for duty in 0..duty_count {
    next = advance(rules, @counters[state], duty)
    row.push(if next is some(counters) { @state_of(counters) } else { none })
  }

  row
}

// Each of `pasts` is the days that someone has had since they were fresh. It may break the rules.
pub fn combine(rules: [Rule], duty_count: Size, pasts: [List<Duty>]) -> Table {
  var found = Found {}, starts = List<State>(), rows = List<Row>()
  for past in pasts {
    starts.push(found.state_of(rules.map(rule => counter.after(rule, past))))
  }

  while rows.size < found.counters.size { rows.push(found.row_of(rules, duty_count, rows.size)) }
  Table { duty_count, rows, starts }
}

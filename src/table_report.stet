// Writes a lookup table for people to read, and any warning about its rules.
import bitset { BitSet }
import unicode
import ./counter
import ./crew_table { CrewTable }
import ./lookup { State }
import ./rulebook { Rulebook, WrittenRule }
import ./rules { Duty }

data Stretch { duty: Duty, days: Size }
type Route = List<Stretch>

data Step { from: State, duty: Duty, to: State }

// Returns the last step of a shortest way from a fresh start to each other state that has one. They
// come in the order of the printed table's rows, even if this table has other starts too.
fn first_steps(compiled: CrewTable) -> List<Step> {
  var steps = List<Step>(), reached = BitSet.of([compiled.fresh_start]), waiting = Deque<State>()
  waiting.push_back(compiled.fresh_start)
  while waiting.pop_front() is some(from) {
    for duty, cell in compiled.lookup.rows[from] {
      if cell is some(to) and reached.add(to) {
        steps.push(Step { from, duty, to })
        waiting.push_back(to)
      }
    }
  }

  steps
}

// Returns a shortest way to reach each state from a fresh start, where there is one.
fn shortest_routes(compiled: CrewTable) -> List<Route?> {
  var routes = List<Route?>.filled(compiled.lookup.rows.size, none)
  routes[compiled.fresh_start] = Route()
  for step in first_steps(compiled) {
    routes[step.to] = extended(routes[step.from] else panic("it was reached first"), step.duty)
  }

  routes
}

// Returns the first of the printed table's states that's a goal, and its route. The fresh state
// allows every duty, so it's never what a warning is about, and is left out.
fn first_reached(compiled: CrewTable, is_goal: fn(State) -> Bool) -> (State, Route)? {
  steps = first_steps(compiled)
  goal = try steps.first_where(step => is_goal(step.to))?.to
  var backward = Route(), state = goal
  for step in reverse steps {
    if step.to == state {
      backward = extended(backward, step.duty)
      state = step.from
    }
  }

  (goal, backward.reversed())
}

fn extended(take route: Route, duty: Duty) -> Route {
  if route.last()?.duty != duty { route.push(Stretch { duty, days: 0 }) }
  route[route.size - 1].days += 1
  route
}

// Writes a route as a roster file would.
fn route_text(book: Rulebook, route: Route) -> Text {
  var text = "fresh"
  for stretch in route { text.add(", {stretch.days} {book.duties[stretch.duty]}") }
  text
}

// The table has to be for an empty crew, since a past can add states that only a breach reaches.
pub fn text(book: Rulebook, compiled: CrewTable) -> Text {
  var lines: List<List<Text>> = [["state"] + book.duties + ["first reached by"]]
  for state, route in shortest_routes(compiled) {
    var cells: List<Text> = ["{state}"]
    for cell in compiled.lookup.rows[state] {
      cells.push(if cell is some(next) { "{next}" } else { "-" })
    }

    cells.push(route_text(book, route else panic("the table has no start but the fresh one")))
    lines.push(cells)
  }

  size = compiled.lookup.rows.size.with_noun("state", "states")
  "{size}. Each cell is the state after that duty, or - if the duty isn't allowed.\n\n"
    + unicode.format_table(lines, List.filled(book.duties.size + 1, unicode.Align.right))
}

fn forbids(rule: WrittenRule, past: [Duty], duty: Duty) -> Bool {
  rule.parts.any(part => not counter.allows(part, counter.after(part, past), duty))
}

// Returns what's wrong with the rules, for someone who keeps to them.
pub fn warning(book: Rulebook, compiled: CrewTable) -> Text? {
  dead_end_warning(book, compiled) else lost_duty_warning(book, compiled)
}

// If the rules can leave someone with no duty to take, says how, and what rules out each duty.
fn dead_end_warning(book: Rulebook, compiled: CrewTable) -> Text? {
  (_, route) = try first_reached(compiled, state => compiled.lookup.allows_nothing(state))
  past = route.flat_map(stretch => List.filled(stretch.days, stretch.duty))
  var message = "warning: the rules allow no duty at all after: {route_text(book, route)}"
  for duty, name in book.duties {
    rule = book.written.first_where(rule => forbids(rule, past, duty))
      else panic("the table only refuses what a rule forbids")
    message.add("\n  {name} would break {rule.cite()}")
  }

  message
}

// If the rules can leave someone unable ever to take some duties, says how, and which.
fn lost_duty_warning(book: Rulebook, compiled: CrewTable) -> Text? {
  // For each duty, whether each state can get to one that allows it.
  backward = compiled.lookup.graph().reversed()
  is_kept = book.all_duties().map(duty => {
    backward.descendants(compiled.lookup.rows.map(row => row[duty] is not none))
  })

  (first, route) = try first_reached(compiled, state => is_kept.any(column => not column[state]))
  lost = book.all_duties().filter(duty => not is_kept[duty][first])
  "warning: the rules never again allow {book.names_of(lost)} after: {route_text(book, route)}"
}

// Writes a lookup table for people to read. Its first start has to be the fresh one.
import unicode
import ./counter
import ./lookup { Table }
import ./rulebook { Rulebook, WrittenRule }
import ./rules { Duty }

data Stretch { duty: Duty, days: Size }
type Route = List<Stretch>

// Returns a shortest way to reach each state from a fresh start, where there is one.
fn shortest_routes(lookup: Table) -> List<Route?> {
  var routes = List<Route?>.filled(lookup.rows.size, none), waiting = Deque<Size>()
  routes[lookup.starts[0]] = Route()
  waiting.push_back(lookup.starts[0])
  while waiting.pop_front() is some(state) {
    for duty, cell in lookup.rows[state] {
      if cell is some(next) and routes[next] is none {
        routes[next] = extended(routes[state] else panic("a waiting state has a route"), duty)
        waiting.push_back(next)
      }
    }
  }

  routes
}

fn extended(take route: Route, duty: Duty) -> Route {
  if route.last()?.duty != duty { route.push(Stretch { duty, days: 0 }) }
  route[route.size - 1].days += 1
  route
}

// Writes a route as a roster file would.
fn route_text(book: Rulebook, route: Route) -> Text {
  var text = "fresh"
  for stretch in route { text.add(", {stretch.days} {book.duties[stretch.duty]}") }
  text
}

pub fn text(book: Rulebook, lookup: Table) -> Text {
  var lines: List<List<Text>> = [["state"] + book.duties + ["first reached by"]]
  for state, route in shortest_routes(lookup) {
    var cells: List<Text> = ["{state}"]
    for cell in lookup.rows[state] {
      cells.push(if cell is some(next) { "{next}" } else { "-" })
    }

    cells.push(route_text(book, route else panic("the table has no start but the fresh one")))
    lines.push(cells)
  }

  size = lookup.rows.size.with_noun("state", "states")
  "{size}. Each cell is the state after that duty, or - if the duty isn't allowed.\n\n"
    + unicode.format_table(lines, List.filled(book.duties.size + 1, unicode.Align.right))
}

fn forbids(rule: WrittenRule, past: [Duty], duty: Duty) -> Bool {
  rule.parts.any(part => not counter.allows(part, counter.after(part, past), duty))
}

// If the rules can leave someone with no duty to take, says how, and what rules out each duty.
pub fn dead_end_warning(book: Rulebook, lookup: Table) -> Text? {
  // A minimal table has at most one such state.
  state = try lookup.rows.find_where(row => row.all(cell => cell is none))
  route = try shortest_routes(lookup)[state]
  past = route.flat_map(stretch => List.filled(stretch.days, stretch.duty))
  var warning = "warning: the rules allow no duty at all after: {route_text(book, route)}"
  for duty, name in book.duties {
    rule = book.written.first_where(rule => forbids(rule, past, duty))
      else panic("the table only refuses what a rule forbids")
    warning.add("\n  {name} would break {rule.cite()}")
  }

  warning
}

// Reads back what the table command prints, as a coordinator would.
import ./lookup { Row, State }
import ./rules { Duty }

pub data PrintedRow { cells: Row, route: List<Duty>, route_text: Text }

fn number(word: Str) -> Size { Size(word.to_int() else panic("expected a number")) }

// `names` is the duties, in the order that the rules file lists them.
pub fn rows_of(output: Str, names: [Text]) -> List<PrintedRow> {
  lines = output.lines()
  expect lines[0].starts_with("{(lines.size - 3).with_noun("state", "states")}. ")
  expect lines[2].words().list().join(" ") == "state {names.join(" ")} first reached by"
  var rows = List<PrintedRow>()
  for state, line in lines[3..] {
    words = line.words().list()
    expect number(words[0]) == state
    cells = words[1..names.size + 1].map(word => if word == "-" {
      none
    } else {
      some(State(number(word)))
    })

    route_text = words[names.size + 1..].join(" ")
    rows.push(PrintedRow { cells, route: days_of(route_text, names), route_text })
  }

  rows
}

// Reads a route such as "fresh, 2 day, 1 night".
fn days_of(route: Str, names: [Text]) -> List<Duty> {
  stretches = route.split(',').list()
  expect stretches[0] == "fresh"
  stretches[1..].flat_map(stretch => {
    [count, name] = stretch.words().list() else panic("expected a count and a duty")
    List<Duty>.filled(
      number(count),
      names.find_where(known => known == name) else panic("expected a duty"),
    )
  })
}

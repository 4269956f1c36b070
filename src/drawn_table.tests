// What the table that's printed for a random rules file should be like, and the warning that should
// go with it. This calls none of the program's functions.
import random { Rng }
import ./drawn_rules { RulesFile }
import ./printed_table { PrintedRow }
import ./rules { Duty }

// Takes a random walk from a state, and compares each row on the way with the written rules.
pub fn expect_walk_agrees(
  edit rng: Rng,
  file: RulesFile,
  rows: [PrintedRow],
  start: Size,
  days: Size,
) {
  var state = start, past: List<Duty> = copy rows[start].route
  for _ in 0..days {
    allowed = file.all_duties().filter(duty => rows[state].cells[duty] is not none)
    expect allowed
      == file.all_duties().filter(duty => not file.rules.any(rule => rule.forbids(past, duty)))
    duty = rng.choice(allowed) else return
    past.push(duty)
    state = rows[state].cells[duty] else panic("the duty is allowed")
  }
}

pub fn expect_shortest_routes(rows: [PrintedRow]) {
  expect rows[0].route.is_empty()
  for state, row in rows {
    var reached = 0
    for duty in row.route {
      reached = rows[reached].cells[duty] else panic("a route is refused")
    }

    expect reached == state
    for cell in row.cells {
      expect rows[cell else continue].route.size <= row.route.size + 1
    }
  }
}

// Returns the duties that no row allows, of those that can be reached from this one.
fn lost_duties(file: RulesFile, rows: [PrintedRow], start: Size) -> List<Duty> {
  var reached: List<Size> = [start], done = 0
  while done < reached.size {
    for cell in rows[reached[done]].cells { reached.push_unique(cell else continue) }
    done += 1
  }

  file.all_duties().filter(duty => reached.all(state => rows[state].cells[duty] is none))
}

fn expected_loss_warning(file: RulesFile, rows: [PrintedRow]) -> Text {
  for state, row in rows {
    lost = lost_duties(file, rows, state).map(duty => file.names[duty])
    if not lost.is_empty() {
      return "warning: the rules never again allow {lost.join(" or ")} after: {row.route_text}\n"
    }
  }

  ""
}

pub fn expected_warning(file: RulesFile, rows: [PrintedRow]) -> Text {
  dead_end = rows.first_where(row => row.cells.all(cell => cell is none))
    else return expected_loss_warning(file, rows)
  var warning = "warning: the rules allow no duty at all after: {dead_end.route_text}\n"
  for duty, name in file.names {
    rule = file.rules.first_where(rule => rule.forbids(dead_end.route, duty))
      else panic("no rule forbids it")
    warning.add("  {name} would break {rule.citation}\n")
  }

  warning
}

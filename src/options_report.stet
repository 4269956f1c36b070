// Writes what one crew member owes and may take, for people to read.
import printf
import unicode
import ./completion { Outcome }
import ./planner
import ./roster { Member }
import ./rulebook { Rulebook }
import ./rules { Duties }

pub fn text(book: Rulebook, member: Member, outcome: Outcome) -> Text {
  body = match outcome {
    :offers(offers) => offer_lines(book, member.slots, offers)
    :stuck(day) => stuck_lines(book, member, day)
  }

  var report = "{printf.replace_control_chars(member.name)}\n"
  for line in carry_over_lines(book, member) + body { report.add("  {line}\n") }
  report
}

fn day_count(days: Int) -> Text { days.with_noun("day", "days") }

fn carry_over_lines(book: Rulebook, member: Member) -> List<Text> {
  var breaches = List<Text>(), debts = List<Text>()
  for rule in book.written {
    source = rule.cite()
    for part in rule.parts {
      if member.past.last_breach(part) is some(days_ago) {
        breaches.push("Broken {day_count(days_ago)} before the start: {source}")
      }

      debt = member.past.debt(part)
      if debt.now > 0 {
        debts.push("Owed at the start: {day_count(debt.now)} for {source}")
      }

      if debt.when_run_ends > 0 {
        debts.push("Owed when this run ends: {day_count(debt.when_run_ends)} for {source}")
      }
    }
  }

  breaches + debts
}

fn names(book: Rulebook, duties: Duties) -> Text {
  duties.map(duty => book.duties[duty]).join(" or ")
}

// Days in a row that read the same share a line.
fn offer_lines(book: Rulebook, slots: [Duties], offers: [Duties]) -> List<Text> {
  if slots.is_empty() { return ["No days to plan."] }
  var rows: List<List<Text>> = [["days", "written", "may take"]], first = 0
  for day, slot in slots {
    if day + 1 < slots.size and slots[day + 1] == slot and offers[day + 1] == offers[day] {
      continue
    }

    rows.push([
      if first == day { "{day + 1}" } else { "{first + 1}-{day + 1}" },
      if slot.size == book.duties.size { "?" } else { names(book, slot) },
      names(book, offers[day]),
    ])
    first = day + 1
  }

  unicode.format_table(rows, []).lines().map(line => "{line}")
}

fn stuck_lines(book: Rulebook, member: Member, day: Size) -> List<Text> {
  slot = member.slots[day]
  problem = if slot.size == book.duties.size {
    "has no possible duty"
  } else {
    "can't be {names(book, slot)}"
  }

  var lines: List<Text> = ["This roster can't be completed: day {day + 1} {problem}, because of"]
  for rule in planner.rules_to_blame(book.written, book.duties.size, member, day) {
    lines.push("  {rule.cite()}")
  }

  lines
}

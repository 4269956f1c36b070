// Writes what one crew member owes and may take, for people to read.
import printf
import unicode
import ./blame
import ./completion { Outcome }
import ./day_range { DayRange }
import ./dead_ends { DeadEnds }
import ./roster { Member }
import ./rulebook { Rulebook }
import ./rules { Duties }

pub fn text(book: Rulebook, member: Member, outcome: Outcome, dead_ends: DeadEnds) -> Text {
  body = match outcome {
    :offers(offers) => offer_lines(book, member.slots, offers) + dead_end_lines(book, dead_ends)
    :stuck(day) => stuck_lines(book, member, day)
  }

  var report = "{printf.replace_control_chars(member.name)}\n"
  for line in carry_over_lines(book, member) + body { report.add("  {line}\n") }
  report
}

fn days_text(days: Int) -> Text { days.with_noun("day", "days") }

fn carry_over_lines(book: Rulebook, member: Member) -> List<Text> {
  var breaches = List<Text>(), debts = List<Text>()
  for rule in book.written {
    source = rule.cite()
    if rule.parts.filter_map(part => member.past.last_breach(part)).min() is some(days_ago) {
      breaches.push("Broken {days_text(days_ago)} before the start: {source}")
    }

    debt = member.past.largest_debt(rule.parts)
    if debt.now > 0 {
      debts.push("Owed at the start: {days_text(debt.now)} for {source}")
    }

    if debt.when_run_ends > 0 {
      debts.push("Owed when this run ends: {days_text(debt.when_run_ends)} for {source}")
    }
  }

  breaches + debts
}

// Returns the days that share each line of the offers.
fn offer_ranges(slots: [Duties], offers: [Duties]) -> List<DayRange> {
  require offers.size == slots.size
  claim day_range.covers(result, slots.size)

  // No day is shown with what was written for another, or with another's offers.
  claim every days in result {
    every day in days.first..days.end {
      slots[day] == slots[days.first] and offers[day] == offers[days.first]
    }
  }

  day_range.join_alike(slots.size, (a, b) => slots[a] == slots[b] and offers[a] == offers[b])
}

fn offer_lines(book: Rulebook, slots: [Duties], offers: [Duties]) -> List<Text> {
  if slots.is_empty() { return ["No days to plan."] }
  var rows: List<List<Text>> = [["days", "written", "may take"]]
  for days in offer_ranges(slots, offers) {
    written = book.as_written(slots[days.first])
    rows.push([days.day_numbers(), written, book.names_of(offers[days.first])])
  }

  unicode.format_table(rows, []).lines().map(line => "{line}")
}

fn dead_end_lines(book: Rulebook, dead_ends: DeadEnds) -> List<Text> {
  match dead_ends {
    :every_way => ["Every way to fill this roster leads to a dead end after it."]
    :by_day(named) => day_range
      .join_alike(named.size, (a, b) => named[a] == named[b])
      .filter(days => not named[days.first].is_empty())
      .map(days => dead_end_line(book, days, named[days.first]))
  }
}

fn dead_end_line(book: Rulebook, days: DayRange, duties: Duties) -> Text {
  noun = if days.is_one_day() { "Day" } else { "Days" }
  "{noun} {days.day_numbers()}: {book.names_of(duties)} leads to a dead end after the roster"
}

fn stuck_lines(book: Rulebook, member: Member, day: Size) -> List<Text> {
  slot = member.slots[day]
  problem = if slot.size == book.duties.size {
    "has no possible duty"
  } else {
    "can't be {book.names_of(slot)}"
  }

  var lines: List<Text> = ["This roster can't be completed: day {day + 1} {problem}, because of"]
  for rule in blame.rules_to_blame(book.written, book.duties.size, member, day) {
    lines.push("  {rule.cite()}")
  }

  lines
}

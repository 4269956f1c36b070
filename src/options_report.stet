// Writes what one crew member owes and may take, for people to read.
import printf
import unicode
import ./completion { Outcome }
import ./dead_ends { DeadEnds }
import ./planner
import ./roster { Member }
import ./rulebook { Rulebook }
import ./rules { Duties }

pub fn text(book: Rulebook, member: Member, outcome: Outcome, dead_ends: DeadEnds) -> Text {
  body = match outcome {
    :offers(offers) => offer_lines(book, member.slots, offers) + dead_end_lines(book, dead_ends)
    :stuck(day) => stuck_lines(book, member, day)
  }

  var report = "{printf.replace_control_chars(member.name)}\n"
  for line in carry_over_lines(book, member) + body { report.add("  {line}\n") }
  report
}

fn day_count(days: Int) -> Text { days.with_noun("day", "days") }

fn carry_over_lines(book: Rulebook, member: Member) -> List<Text> {
  var breaches = List<Text>(), debts = List<Text>()
  for rule in book.written {
    source = rule.cite()
    if rule.parts.filter_map(part => member.past.last_breach(part)).min() is some(days_ago) {
      breaches.push("Broken {day_count(days_ago)} before the start: {source}")
    }

    debt = member.past.largest_debt(rule.parts)
    if debt.now > 0 {
      debts.push("Owed at the start: {day_count(debt.now)} for {source}")
    }

    if debt.when_run_ends > 0 {
      debts.push("Owed when this run ends: {day_count(debt.when_run_ends)} for {source}")
    }
  }

  breaches + debts
}

// Some days in a row, counted from 0, that share a line of the report.
data Span { first: Size, last: Size, written: Duties, offered: Duties }

fn Span.day_numbers(self) -> Text {
  if @first == @last { "{@last + 1}" } else { "{@first + 1}-{@last + 1}" }
}

// The spans have each of the first `days` days once, and in order.
spec fn covers(spans: [Span], days: Int) -> Bool {
  (if spans.is_empty() {
    days == 0
  } else {
    spans[0].first == 0 and spans[spans.size - 1].last == days - 1
  })
    and (every span in spans { span.first <= span.last < days })
    and every index in 1..spans.size { spans[index].first == spans[index - 1].last + 1 }
}

// Joins the days in a row that read the same.
fn spans_of(slots: [Duties], offers: [Duties]) -> List<Span> {
  require offers.size == slots.size
  claim covers(result, slots.size)

  // No day is shown with what was written for another, or with another's offers.
  claim every span in result {
    every day in span.first..span.last + 1 {
      slots[day] == span.written and offers[day] == span.offered
    }
  }

  var spans = List<Span>()
  for day, slot in slots {
    if spans.last() is some(span) and span.written == slot and span.offered == offers[day] {
      spans[spans.size - 1].last = day
    } else {
      spans.push(Span { first: day, last: day, written: slot, offered: offers[day] })
    }
  }

  spans
}

fn offer_lines(book: Rulebook, slots: [Duties], offers: [Duties]) -> List<Text> {
  if slots.is_empty() { return ["No days to plan."] }
  var rows: List<List<Text>> = [["days", "written", "may take"]]
  for span in spans_of(slots, offers) {
    rows.push([span.day_numbers(), book.as_written(span.written), book.names_of(span.offered)])
  }

  unicode.format_table(rows, []).lines().map(line => "{line}")
}

fn dead_end_lines(book: Rulebook, dead_ends: DeadEnds) -> List<Text> {
  :by_day(named) =
    dead_ends else return ["Every way to fill this roster leads to a dead end after it."]

  // These days are joined by the duties alone, whatever was written for them.
  spans_of(named, named).filter(span => not span.offered.is_empty()).map(span => {
    noun = if span.first == span.last { "Day" } else { "Days" }
    duties = book.names_of(span.offered)
    "{noun} {span.day_numbers()}: {duties} leads to a dead end after the roster"
  })
}

fn stuck_lines(book: Rulebook, member: Member, day: Size) -> List<Text> {
  slot = member.slots[day]
  problem = if slot.size == book.duties.size {
    "has no possible duty"
  } else {
    "can't be {book.names_of(slot)}"
  }

  var lines: List<Text> = ["This roster can't be completed: day {day + 1} {problem}, because of"]
  for rule in planner.rules_to_blame(book.written, book.duties.size, member, day) {
    lines.push("  {rule.cite()}")
  }

  lines
}

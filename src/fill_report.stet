// Writes a filled roster as a roster file, which can be edited and read again.
import printf
import ./filler { Draft }
import ./manning { DayRange, Need, Shortage }
import ./roster { Member }
import ./rulebook { Rulebook }
import ./rules { Duties, Duty }

pub fn text(
  book: Rulebook,
  crew: [Member],
  needs: [Need],
  preferred: Duties,
  draft: Draft,
) -> Text {
  var file = "prefer {book.names_of(preferred)}\n"
  for need in needs { file.add("{need_line(book, need)}\n") }
  for index, member in crew { file.add("{member_line(book, member, draft, index)}\n") }
  for index, need in needs {
    for shortage in draft.shortages[index] { file.add("{shortage_line(book, need, shortage)}\n") }
  }

  file
}

fn day_numbers(days: DayRange) -> Text {
  if days.first + 1 == days.end { "{days.end}" } else { "{days.first + 1}-{days.end}" }
}

fn need_line(book: Rulebook, need: Need) -> Text {
  on = if need.on is some(days) { " on {day_numbers(days)}" } else { "" }
  "need {need.people} {book.names_of(need.duties)}{on}"
}

fn shortage_line(book: Rulebook, need: Need, shortage: Shortage) -> Text {
  days = day_numbers(shortage.days)
  "# Short on {days}: {shortage.heads} of {need.people} {book.names_of(need.duties)}"
}

fn member_line(book: Rulebook, member: Member, draft: Draft, index: Size) -> Text {
  var past = stretches(member.past.days, duty => book.duties[duty])
  if member.past.is_from_fresh { past.insert(0, "fresh") }
  opening = "{printf.replace_control_chars(member.name)}:{side(past)} |"
  if draft.plan.outcomes[index] is :stuck(day) {
    written = stretches(member.slots, slot => book.as_written(slot))
    return "{opening}{side(written)} # can't be completed: day {day + 1}"
  }

  filled = stretches(draft.rosters[index], duty => book.duties[duty])
  remark = if draft.plan.dead_ends[index] is :every_way { " # leads to a dead end" } else { "" }
  "{opening}{side(filled)}{remark}"
}

// Joins like days in a row, as in "3 day".
fn stretches<T: Equal + Copy>(days: [T], name: fn(T) -> Text) -> List<Text> {
  days.chunks_by(day => day).map(same => {
    if same.size == 1 { name(same[0]) } else { "{same.size} {name(same[0])}" }
  })
}

// Writes one side of the |, with a space before it unless it's empty.
fn side(items: [Text]) -> Text { items.map(item => " {item}").join(",") }

// Writes a filled roster, or next month's, as a roster file, which can be edited and read again.
// It also words the warnings that go with next month's.
import printf
import ./carry_over { Past }
import ./filler { Draft }
import ./manning { Need, Shortage }
import ./roster { Member }
import ./rulebook { Rulebook }
import ./rules { Duties, Duty }
import ./worked { Worked }

pub fn filled_text(
  book: Rulebook,
  crew: [Member],
  needs: [Need],
  preferred: Duties,
  draft: Draft,
) -> Text {
  var file = manning_lines(book, needs, preferred)
  for index, member in crew { file.add("{member_line(book, member, draft, index)}\n") }
  for index, need in needs {
    for shortage in draft.shortages[index] { file.add("{shortage_line(book, need, shortage)}\n") }
  }

  file
}

// `pasts` has a new past for each member.
pub fn next_text(
  book: Rulebook,
  crew: [Worked],
  needs: [Need],
  preferred: Duties?,
  pasts: [Past],
  blank_days: Size,
) -> Text {
  var file = manning_lines(book, needs.filter(need => need.on is none), preferred)
  for index, member in crew {
    file.add("{opening_of(book, member.name, pasts[index])} {stretch(blank_days, "?")}\n")
  }

  file
}

// Returns a warning for each rule that the member broke after the |.
pub fn breach_warnings(book: Rulebook, member: Worked) -> List<Text> {
  name = printf.replace_control_chars(member.name)
  book.written.filter_map(rule => {
    day = try member.first_breach(rule.parts)
    "warning: {name} broke {rule.cite()} on day {day + 1}"
  })
}

fn manning_lines(book: Rulebook, needs: [Need], preferred: Duties?) -> Text {
  var lines = if preferred is some(duties) { "prefer {book.names_of(duties)}\n" } else { "" }
  for need in needs { lines.add("{need_line(book, need)}\n") }
  lines
}

fn need_line(book: Rulebook, need: Need) -> Text {
  on = if need.on is some(days) { " on {days.day_numbers()}" } else { "" }
  "need {need.people} {book.names_of(need.duties)}{on}"
}

fn shortage_line(book: Rulebook, need: Need, shortage: Shortage) -> Text {
  days = shortage.days.day_numbers()
  "# Short on {days}: {shortage.heads} of {need.people} {book.names_of(need.duties)}"
}

// Writes a member's line as far as the |.
fn opening_of(book: Rulebook, name: Str, past: Past) -> Text {
  var items = stretches(past.days, duty => book.duties[duty])
  if past.is_from_fresh { items.insert(0, "fresh") }
  "{printf.replace_control_chars(name)}:{side(items)} |"
}

fn member_line(book: Rulebook, member: Member, draft: Draft, index: Size) -> Text {
  opening = opening_of(book, member.name, member.past)
  if draft.plan.outcomes[index] is :stuck(day) {
    written = stretches(member.slots, slot => book.as_written(slot))
    return "{opening}{side(written)} # can't be completed: day {day + 1}"
  }

  filled = stretches(draft.rosters[index], duty => book.duties[duty])
  remark = if draft.plan.dead_ends[index] is :every_way { " # leads to a dead end" } else { "" }
  "{opening}{side(filled)}{remark}"
}

// Joins like days in a row, as in "3 day".
fn stretches<T: Equal + Copy>(days: [T], name: fn(T) -> Text) -> List<Text> {
  days.chunks_by(day => day).map(same => stretch(same.size, name(same[0])))
}

fn stretch(days: Size, name: Str) -> Text {
  if days == 1 { name } else { "{days} {name}" }
}

// Writes one side of the |, with a space before it unless it's empty.
fn side(items: [Text]) -> Text { items.map(item => " {item}").join(",") }

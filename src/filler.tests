import ./roster
import ./rulebook

// Returns each member's days, by their first letters.
fn filled(rule_lines: Str, roster_lines: [Str]) -> List<Text> {
  book = rulebook.parse("duties day night rest\n{rule_lines}")
  file = roster.parse(book, roster_lines.join("\n"))
  preferred = file.preferred else panic("each test has a prefer line")
  draft = fill(book.rules, book.duties.size, file.crew, file.needs, preferred)
  draft.rosters.map(days => days.map(duty => book.duties[duty].first_bytes(1)).join(""))
}

test "a spare person takes the preferred duty that comes first in the duties line" {
  expect filled("at most 2 night in a row", ["prefer rest or night", "Ann: fresh | 5 ?, day"])
    == ["nnrnnd"]
}

test "one place counts for more than every preferred day" {
  expect filled("at least 9 day in a row", ["prefer rest", "need 1 day on 1", "Ann: fresh | 9 ?"])
    == ["ddddddddd"]
}

test "a later round frees someone whose place another had to take" {
  expect filled("", ["prefer rest", "need 1 day", "Ann: | 3 ?", "Bo: | ?, day, ?"])
    == ["drd", "rdr"]
}

test "a dead end is avoided even if that leaves places short, but only where it can be" {
  trap = "at least 4 night in a row\nat most 3 night in a row"
  expect filled(trap, ["prefer rest", "need 2 night", "Ann: fresh | 2 ?", "Bo: fresh | ?, night"])
    == ["rr", "nn"]
}

test "someone who can't be completed counts for nothing, even before the day that fails" {
  lines = ["prefer rest", "need 1 day", "Ann: fresh | 3 day", "Bo: fresh | 2 ?"]
  expect filled("at most 2 day in a row", lines) == ["", "dd"]
}

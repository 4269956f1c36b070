import ./rulebook

fn crew_under(rule: Str, lines: Str) -> (List<Rule>, List<Worked>) {
  book = rulebook.parse("duties day night travel rest\n{rule}")
  (book.rules, worked.by_crew(roster.parse(book, lines).crew))
}

// `days` has both sides of the |, and `expected` is the new past as it would be written.
fn expect_past(rule: Str, days: Str, expected: Str) {
  (rules, crew) = crew_under(rule, "Ann: {days}")
  (_, carried) = crew_under(rule, "Ann: {expected} |")
  expect pasts(rules, crew) == [carried[0].whole]
}

const short_runs = "at most 3 day in a row"
const trip = "between day and rest take 1 travel"

test "the last 28 days are kept, and fresh stays only if none was cut" {
  expect_past(short_runs, "fresh, 2 day | 24 rest, 2 day", "fresh, 2 day, 24 rest, 2 day")
  expect_past(short_runs, "fresh, 3 day | 24 rest, 2 day", "2 day, 24 rest, 2 day")
  expect_past(short_runs, "rest | day", "rest, day")
  expect_past(short_runs, "fresh |", "fresh")
  expect_past("", "|", "")
}

test "days that broke a rule are carried like any others" {
  expect_past(short_runs, "fresh, 2 day | 3 day, rest", "fresh, 5 day, rest")
}

test "fresh goes before 28 days that don't go back far enough" {
  expect_past(trip, "{each("", "fresh, ")}rest, travel, day, travel | 31 rest", "fresh, 28 rest")
}

test "rest that's still owed after 28 days keeps the days that show it" {
  rule = "after 3 night take 30 rest before day"
  expect_past(rule, "fresh, 7 night | 28 rest", "3 night, 28 rest")
  expect_past(rule, "fresh, 3 night | 29 rest", "fresh, 3 night, 29 rest")
  expect_past(rule, "fresh, 7 night | 30 rest", "fresh, 28 rest")
}

test "a debt that a breach left unpaid doesn't lapse" {
  expect_past(trip, "fresh, 14 day | 31 rest", "day, 31 rest")
}

test "a run isn't shortened while a rule is still counting it" {
  rule = each("at most 35 day in a row", "at least 35 day in a row", "after 35 day take 2 rest")
  expect_past(rule, "fresh, 5 rest | 28 day", "fresh, 28 day")
  expect_past(rule, "fresh, 5 rest | 29 day", "fresh, 29 day")

  // Without "fresh", 35 days of work could hide the rest that's owed for an earlier run.
  expected = if rule.starts_with("after") { "fresh, 35 day" } else { "35 day" }
  expect_past(rule, "fresh, 5 rest | 40 day", expected)
}

test "a past may keep 10,000 days, and is refused if it needs more" {
  expect_past(trip, "fresh, 14 day | 9999 rest", "day, 9999 rest")
  (rules, crew) = crew_under(trip, "Ann: fresh | 10000 rest\nBo: fresh, day | 10000 rest")
  expect pasts(rules, crew) fails Mistake {
    line: some(2),
    message: "Bo would need more than 10,000 days before the |, to show what's owed or under way",
  }
}

test "a run that has ended keeps the days that its rule asks for, up to 10,000 in all" {
  // No day shows whether a trip is owed, so any cut needs "fresh".
  rule = "at least 9990 day in a row\nafter night take 1 travel before day"
  expect_past(rule, "fresh, 10000 day | 10 rest", "fresh, 9990 day, 10 rest")
  (rules, crew) = crew_under(rule, "Ann: fresh, 10000 day | 11 rest")
  expect pasts(rules, crew) fails Mistake {
    line: some(1),
    message: "Ann would need more than 10,000 days before the |, to show what's owed or under way",
  }
}

test "going back for one run can cut into another, which is then kept too" {
  rule = "at least 3 day or night in a row\nat least 4 night or travel in a row\n"
    + "after 9 night take 40 rest before day"
  expect_past(
    rule,
    "fresh, 9 travel, 2 night | day, 27 rest",
    "fresh, 2 travel, 2 night, day, 27 rest",
  )
}

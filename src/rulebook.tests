import random
import ./compiler
import ./model

const heading = "duties day night travel rest\noffshore means day or night\n"

fn rules_of(line: Str) -> List<Rule> { parse(heading + line).rules }

fn follow_up(run: Run, days: Int, owed: Duties, held_back: Duties) -> Rule {
  :follow_up(FollowUp { run, days, owed, held_back })
}

fn complaint(line: Str) -> Text {
  _ = parse(heading + line) catch mistake { return "{mistake.line else 0}: {mistake.message}" }
  "accepted"
}

test "limits on runs" {
  expect rules_of("at most 14 offshore in a row") == [:at_most(Run { duties: [0, 1], days: 14 })]
  expect rules_of("at least 2 rest or night or offshore in a row")
    == [:at_least(Run { duties: [0, 1, 3], days: 2 })]
}

test "a follow-up holds back every other duty, unless it names some" {
  expect rules_of("after night take 2 rest")
    == [follow_up(Run { duties: [1], days: 1 }, 2, [3], [0, 1, 2])]
  expect rules_of("after 3 night, take 2 rest before offshore")
    == [follow_up(Run { duties: [1], days: 3 }, 2, [3], [0, 1])]
}

test "between is a follow-up in each direction" {
  expect rules_of("between offshore and rest take 2 travel") == rules_of(
    "after offshore take 2 travel before rest\nafter rest take 2 travel before offshore"
  )
}

test "between is still one rule to its writer" {
  book = parse(heading + "between offshore and rest take 2 travel\nat most 2 travel in a row")
  expect book.written.map(rule => (rule.line.number, rule.parts.size)) == [(3, 2), (4, 1)]
}

test "a between line that's accepted never lets one side follow the other" (seed: u64) {
  var rng = random.new(seed)
  names: List<Text> = ["day", "night", "travel", "rest"]
  [first, second, owed] =
    List.filled_by(3, _ => rng.sample(names, 1 + rng.below(2))) else panic("there are three")
  line = "between {first.join(" or ")} and {second.join(" or ")} take 1 {owed.join(" or ")}"
  if complaint(line) == "accepted" {
    lookup = compiler.compile(rules_of(line), names.size, [[]])
    for one, one_name in names {
      for other, other_name in names {
        if first.has(one_name) and second.has(other_name) {
          expect not model.follows(lookup, 0, [one, other])
          expect not model.follows(lookup, 0, [other, one])
        }
      }
    }
  }

  if names.first_where(name => first.has(name) and second.has(name)) is some(name) {
    expect complaint(line) == "3: {name} is on both sides"
  } else if not owed.any(name => first.has(name) or second.has(name)) {
    expect complaint(line) == "accepted"
  }
}

test "case, comments, a byte-order mark and any line ending" {
  book = parse("\u{feff}Duties Día, REST\r\n\r\n# why\rAt most 2 DÍA in a row  # note\n")
  expect book.duties == ["día", "rest"]
  expect book.rules == [:at_most(Run { duties: [0], days: 2 })]
  expect book.written[0].cite() == "line 4 (At most 2 DÍA in a row)"
}

test complaint {
  "at most 2 nights in a row"              => `3: expected one of day, night, travel, rest, offshore, but found "nights"`
  "at most 0 night in a row"               => `3: expected at least 1 day, but found "0"`
  "at most 99999999999999999999 day"       => "3: a number in a rule may be up to 1,000,000"
  "at most -99999999999999999999 day"      => `3: expected a number of days, but found "-99999999999999999999"`
  "at most 99999999999999999999x day"      => `3: expected a number of days, but found "99999999999999999999x"`
  "at most 2 night"                        => `3: expected "in a row", but nothing follows`
  "at most 2 night in a row or so"         => `3: expected the end of the line, but found "or"`
  "at best 2 night in a row"               => `3: expected "most" or "least", but found "best"`
  "after -1 night take 2 rest"             => `3: expected at least 1 day, but found "-1"`
  "after night take rest"                  => `3: expected a number of days, but found "rest"`
  "after night take 1 day before offshore" => "3: day would have to be taken before itself"
  "between day and rest take 1 day"        => "3: day would have to be taken before itself"
  "offshore means day"                     => `3: "offshore" is already defined`
  "fresh means rest"                       => `3: "fresh" is a word of the rules, so it can't be a name`
  "2nd means rest"                         => `3: expected a name, which begins with a letter, but found "2nd"`
  "duties leave"                           => `3: expected "at most", "at least", "after", "between" or "NAME means", but found "duties"`
  "ashore means travel rest"               => `3: expected the end of the line, but found "rest"`
  "never night"                            => `3: expected "at most", "at least", "after", "between" or "NAME means", but found "never"`
}

test "each number in each kind of rule may be up to 1,000,000, and no more" (excess: u64) {
  rule = each(
    "at most N day in a row",
    "at least N day in a row",
    "after N night take 2 rest",
    "after night take N rest before day",
    "between day and rest take N travel",
  )

  expect complaint(rule.replace("N", each("999999", "1000000"))) == "accepted"
  for number in ["{i128(excess) + 1_000_001}", "1000000{excess}"] {
    expect complaint(rule.replace("N", number)) == "3: a number in a rule may be up to 1,000,000"
  }
}

test "a name may have digits, dashes and underscores, but no other marks" {
  expect parse("duties on-call shift_2").duties == ["on-call", "shift_2"]
  expect parse(each("duties day?", "duties a|b", "duties a:b")) fails Mistake { line: some(1), .. }
}

test "the duties come first" {
  expect parse("# nothing") fails Mistake { line: none, .. }
  expect parse("duties") fails Mistake { line: some(1), .. }
  expect parse("duties day day") fails Mistake { line: some(1), .. }
  expect parse("at most 2 day in a row") fails Mistake { line: some(1), .. }
}

const vocabulary = "at most least after between and take before in a row or means 1 0 day rest x ,"

test "a line with a word changed is understood or refused, and never skipped" (
  place: u8,
  choice: u8,
) {
  choices = vocabulary.words().list()
  var line = each(
    "at most 14 offshore or travel in a row",
    "after 3 night take 2 rest before offshore",
    "between offshore and rest take 1 travel",
  )
    .words()
    .list()
  line[Int(place) % line.size] = choices[Int(choice) % choices.size]
  book = parse(heading + line.join(" ")) catch mistake {
    expect mistake.line == 3
    return
  }

  expect not book.rules.is_empty()
}

import printf
import random

fn file_of(text: Str) -> RosterFile {
  parse(
    rulebook.parse("duties day night rest\nwork means day or night\nafter night take 2 rest"),
    text,
  )
}

fn crew_of(text: Str) -> List<Member> { file_of(text).crew }

fn complaint(text: Str) -> Text {
  _ = crew_of(text) catch mistake { return "{mistake.line else 0}: {mistake.message}" }
  "accepted"
}

test "reads each member's past and slots" {
  expect crew_of("# March\nAnn Lee : 2 rest, NIGHT | 2 ?, rest work, day or rest\n\nBo:fresh|") == [
    Member {
      line: 2,
      name: "Ann Lee",
      past: Past { is_from_fresh: false, days: [2, 2, 1] },
      slots: [[0, 1, 2], [0, 1, 2], [2], [0, 1], [0, 2]],
    },
    Member { line: 4, name: "Bo", past: Past { is_from_fresh: true, days: [] }, slots: [] },
  ]
}

test complaint {
  ""                               => "0: there's nobody on the roster"
  "Ann: ? ?"                       => `1: expected "NAME: DAYS BEFORE | DAYS TO PLAN"`
  "fresh | ?"                      => `1: expected "NAME: DAYS BEFORE | DAYS TO PLAN"`
  ": fresh | ?"                    => `1: expected "NAME: DAYS BEFORE | DAYS TO PLAN"`
  "Ann: fresh | ? | ?"             => `1: expected one of day, night, rest, work, but found "|"`
  "Ann: fresh | 3"                 => "1: expected one of day, night, rest, work, but nothing follows"
  "Ann: fresh | 0 ?"               => `1: expected at least 1 day, but found "0"`
  "Ann: fresh ? | ?"               => `1: expected a single duty for each day before the |, but found "?"`
  "Ann: 2 work | ?"                => `1: expected a single duty for each day before the |, but found "work"`
  "Ann: night fresh | ?"           => `1: expected one of day, night, rest, work, but found "fresh"`
  "Ann: fresh | ?\nANN: fresh | ?" => "2: ANN already has a line"
}

test "a past that could hide owed rest is refused" {
  expect complaint(each("Ann: | ?", "Ann: rest | ?"))
    == "1: the days before the | don't go back far enough for the rule on line 3 (after night take 2 rest). "
      + `List earlier days, or begin with "fresh" if nothing was owed or under way before them`
  expect complaint(each("Ann: 2 rest | ?", "Ann: fresh, rest | ?")) == "accepted"
}

test "an extra space doesn't give someone a second line" {
  expect complaint("Ann Lee: fresh | night\nAnn  Lee: fresh | day")
    == "2: Ann  Lee already has a line"
}

// Returns one of the ways that a name could be typed or pasted.
fn typed(edit rng: random.Rng, name: [Text]) -> Text {
  gaps: List<Text> = ["", " ", "  ", "\t", "\u{a0}", "\u{2009}", ",", ", "]
  unseen: List<Text> = [
    "",
    "",
    "\u{feff}",
    "\u{200b}",
    "\u{200e}",
    "\u{ad}",
    "\u{1}",
    "\u{9f}",
    "\u{fffd}",
  ]
  name
    .map(word => {
      curled: Text = if rng.chance(0.5) { word.replace("'", "’") } else { word }
      cased: Text = if rng.chance(0.5) { unicode.upper(curled) } else { curled }
      unseen[rng.below(unseen.size)] + if rng.chance(0.5) { unicode.nfd(cased) } else { cased }
    })
    .join(gaps[rng.below(gaps.size)])
}

test "a second line is refused just if its name has the same spelling" (seed: u64) {
  var rng = random.new(seed)
  names: List<List<Text>> = [
    ["José", "Lee"],
    ["Jose", "Lee"],
    ["Lee", "José"],
    ["JoséLee"],
    ["O'", "Neil"],
    ["O", "Neil"],
  ]

  first = names[each(0..6)]
  second = names[each(0..6)]
  answer = complaint("{typed(edit rng, first)}: fresh |\n{typed(edit rng, second)}: fresh |")
  if first.join("") == second.join("") {
    expect answer.starts_with("2: ") and answer.ends_with(" already has a line")
  } else {
    expect answer == "accepted"
  }
}

test "whatever character a name has, it's still that name once it's printed" {
  for code in 0..=0x10ffff {
    name = "A{Char.of(u32(code)) else continue}b"
    printed = printf.replace_control_chars(name)
    if printed != name {
      expect complaint("{printed}: fresh |\nAb: fresh |") == "2: Ab already has a line"
      expect person_names.key(printed) == person_names.key(name)
    }
  }
}

// Writes this many days as a few stretches, of which some have no count.
fn spread(edit rng: random.Rng, days: Int) -> Text {
  var stretches = List<Text>(), left = days
  while left > 0 {
    count = if rng.chance(0.4) { 1 } else { 1 + rng.below(left) }
    stretches.push(if count == 1 { "rest" } else { "{count} rest" })
    left -= count
  }

  rng.shuffle(edit stretches)
  stretches.join(", ")
}

test "each side of the | may have 10,000 days and no more, however they add up" (seed: u64) {
  var rng = random.new(seed)
  before = each(9_999, 10_000, 10_001)
  after = each(9_999, 10_000, 10_001)
  line = "Ann: fresh, {spread(edit rng, before)} | {spread(edit rng, after)}"
  if before <= 10_000 and after <= 10_000 {
    expect crew_of(line).map(member => (member.past.days.size, member.slots.size))
      == [(before, after)]
  } else {
    side = if before > 10_000 { "before" } else { "after" }
    expect complaint(line) == "1: a crew member may have up to 10,000 days {side} the |"
  }
}

test "a count gets the same answer if it's too large for a rule, or to add up, or to read" {
  count = each("1000001", "9223372036854775807", "9223372036854775808", "+99999999999999999999")
  expect complaint("Ann: 2 rest, {count} rest |")
    == "1: a crew member may have up to 10,000 days before the |"
  expect complaint("Ann: fresh | 2 ?, {count} ?")
    == "1: a crew member may have up to 10,000 days after the |"
}

test "reads need and prefer lines wherever they are" {
  file = file_of(
    "NEED 2 work on 2-5\nAnn: fresh | 3 ?\nprefer rest or day  # why: cost\n"
      + "need 10000 rest or work\nBo: fresh | 5 ?\nneed 1 night, on 5"
  )

  expect file.crew.map(member => member.name) == ["Ann", "Bo"] and file.preferred == [0, 2]
  expect file.needs == [
    Need { line: 1, people: 2, duties: [0, 1], on: DayRange { first: 1, end: 5 } },
    Need { line: 4, people: 10_000, duties: [0, 1, 2], on: none },
    Need { line: 6, people: 1, duties: [1], on: DayRange { first: 4, end: 5 } },
  ]
}

test "need, prefer and on can still be names" {
  file = parse(
    rulebook.parse("duties need prefer on"),
    "prefer prefer\nneed 1 on\nneed 1 need or on on 2\nneed 1 on: | on, need\nprefer: |",
  )

  expect file.crew.map(member => member.name) == ["need 1 on", "prefer"] and file.preferred == [1]
  expect file.needs == [
    Need { line: 2, people: 1, duties: [2], on: none },
    Need { line: 3, people: 1, duties: [0, 2], on: DayRange { first: 1, end: 2 } },
  ]
}

// The line comes second, between a roster of 3 days and one of 5.
fn complaint_about(line: Str) -> Text { complaint("Ann: fresh | 3 ?\n{line}\nBo: fresh | 5 ?") }

test complaint_about {
  "need 1 day on 1-5"        => "accepted"
  "need 1 day on 4-6"        => "2: day 6 is in nobody's roster"
  "need 1 day on 9-10000"    => "2: day 9 is in nobody's roster"
  "need 1 day on 3-2"        => "2: the range 3-2 goes backward"
  "need"                     => "2: expected a number of people from 1 to 10,000, but nothing follows"
  "need 1"                   => "2: expected one of day, night, rest, work, but nothing follows"
  "need 1 ?"                 => `2: expected one of day, night, rest, work, but found "?"`
  "need 1,000 day"           => `2: expected one of day, night, rest, work, but found "000"`
  "need 1 day night"         => `2: expected the end of the line, but found "night"`
  "need 1 day on"            => "2: expected a day from 1 to 10,000, or a range such as 8-14, but nothing follows"
  "need 1 day on 1, 3"       => `2: expected the end of the line, but found "3"`
  "need 1 day on 1 - 3"      => `2: expected the end of the line, but found "-"`
  "needs 1 day"              => `2: expected "NAME: DAYS BEFORE | DAYS TO PLAN"`
  "prefer"                   => "2: expected one of day, night, rest, work, but nothing follows"
  "prefer rest on 2"         => `2: expected the end of the line, but found "on"`
  "prefer rest\nprefer rest" => `3: there's already a "prefer" line`
}

test "a need is for 1 to 10,000 people" {
  people = each("0", "-1", "10001", "99999999999999999999", "1.5", "day")
  expect complaint_about("need {people} day")
    == "2: expected a number of people from 1 to 10,000, but found \"{people}\""
}

test "on takes one day or a range, and nothing else" {
  days = each("0", "0-2", "-2", "2-", "1--2", "1-2-3", "10001", "1-99999999999999999999", "monday")
  expect complaint_about("need 1 day on {days}")
    == "2: expected a day from 1 to 10,000, or a range such as 8-14, but found \"{days}\""
}

// Two of the duties end in a digit, and aren't numbers.
test "days are read as written wherever the commas go, unless one follows a number" (seed: u64) {
  var rng = random.new(seed)
  book = rulebook.parse("duties rest shift2 crew-3")
  gaps: List<Text> = [",", ", ", " ,", " \t , ", ",,"]
  var sides = List<Text>(), days = List<Size>(), has_slip = false
  for _ in 0..2 {
    var side = ""
    for _ in 0..rng.below(4) {
      count = 1 + rng.below(3) * rng.below(10)
      if count > 1 or rng.chance(0.3) {
        gap = if rng.chance(0.3) { gaps[rng.below(gaps.size)] } else { " " }
        side.add("{if rng.chance(0.2) { "+" } else { "" }}{count}{gap}")
        if gap.has(',') { has_slip = true }
      }

      duty = rng.below(3)
      side.add(book.duties[duty] + if rng.chance(0.5) { gaps[rng.below(gaps.size)] } else { " " })
      days.grow_by(count, duty)
    }

    sides.push(side)
  }

  line = "Crew 2, Ann:{sides.join("|")}"
  if has_slip {
    expect parse(book, line) fails Mistake {
      line: some(1),
      message: "a number goes before its duty",
    }
  } else {
    member = parse(book, line).crew[0]
    expect member.past.days + member.slots.flat_map(slot => slot) == days
  }
}

test "a number before a comma gets the same answer, whatever its size and whatever follows" {
  days = "day {each("0", "-1", "14", "10001", "99999999999999999999")},{each("", "000 rest", " ?")}"
  expect complaint(each("Ann: {days} | ?", "Ann: fresh | {days}"))
    == "1: a number goes before its duty"
}

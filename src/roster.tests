import random

fn crew_of(text: Str) -> List<Member> {
  parse(
    rulebook.parse("duties day night rest\nwork means day or night\nafter night take 2 rest"),
    text,
  )
}

fn complaint(text: Str) -> Text {
  _ = crew_of(text) catch mistake { return "{mistake.line else 0}: {mistake.message}" }
  "accepted"
}

test "reads each member's past and slots" {
  expect crew_of("# March\nAnn Lee : 2 rest, NIGHT | 2 ?, rest work, day or rest\n\nBo:fresh|") == [
    Member {
      name: "Ann Lee",
      past: Past { is_from_fresh: false, days: [2, 2, 1] },
      slots: [[0, 1, 2], [0, 1, 2], [2], [0, 1], [0, 2]],
    },
    Member { name: "Bo", past: Past { is_from_fresh: true, days: [] }, slots: [] },
  ]
}

test complaint {
  ""                               => "0: there's nobody on the roster"
  "Ann: ? ?"                       => `1: expected "NAME: DAYS BEFORE | DAYS TO PLAN"`
  "fresh | ?"                      => `1: expected "NAME: DAYS BEFORE | DAYS TO PLAN"`
  ": fresh | ?"                    => `1: expected "NAME: DAYS BEFORE | DAYS TO PLAN"`
  "Ann: fresh | ? | ?"             => `1: expected one of day, night, rest, work, but found "|"`
  "Ann: fresh | 3"                 => "1: expected one of day, night, rest, work, but nothing follows"
  "Ann: fresh | 0 ?"               => `1: expected at least 1 day, but found "0"`
  "Ann: fresh ? | ?"               => `1: expected a single duty for each day before the |, but found "?"`
  "Ann: 2 work | ?"                => `1: expected a single duty for each day before the |, but found "work"`
  "Ann: night fresh | ?"           => `1: expected one of day, night, rest, work, but found "fresh"`
  "Ann: fresh | ?\nANN: fresh | ?" => "2: ANN already has a line"
}

test "a past that could hide owed rest is refused" {
  expect complaint(each("Ann: | ?", "Ann: rest | ?"))
    == "1: the days before the | don't go back far enough for the rule on line 3 (after night take 2 rest). "
      + `List earlier days, or begin with "fresh" if nothing was owed or under way before them`
  expect complaint(each("Ann: 2 rest | ?", "Ann: fresh, rest | ?")) == "accepted"
}

test "an extra space doesn't give someone a second line" {
  expect complaint("Ann Lee: fresh | night\nAnn  Lee: fresh | day")
    == "2: Ann  Lee already has a line"
}

// Returns one of the ways that a name could be typed or pasted.
fn typed(edit rng: random.Rng, name: [Text]) -> Text {
  gaps: List<Text> = [" ", "  ", "\t", "\u{a0}", ",", ", "]
  unseen: List<Text> = ["", "", "\u{feff}", "\u{200b}", "\u{200e}", "\u{ad}"]
  name
    .map(word => {
      cased: Text = if rng.chance(0.5) { unicode.upper(word) } else { word }
      unseen[rng.below(unseen.size)] + if rng.chance(0.5) { unicode.nfd(cased) } else { cased }
    })
    .join(gaps[rng.below(gaps.size)])
}

test "a second line is refused just if its name has the same words" (seed: u64) {
  var rng = random.new(seed)
  names: List<List<Text>> = [["José", "Lee"], ["Jose", "Lee"], ["Lee", "José"], ["Josélee"]]
  first = names[each(0..4)]
  second = names[each(0..4)]
  answer = complaint("{typed(edit rng, first)}: fresh |\n{typed(edit rng, second)}: fresh |")
  if first == second {
    expect answer.starts_with("2: ") and answer.ends_with(" already has a line")
  } else {
    expect answer == "accepted"
  }
}

// Writes this many days as a few stretches, of which some have no count.
fn spread(edit rng: random.Rng, days: Int) -> Text {
  var stretches = List<Text>(), left = days
  while left > 0 {
    count = if rng.chance(0.4) { 1 } else { 1 + rng.below(left) }
    stretches.push(if count == 1 { "rest" } else { "{count} rest" })
    left -= count
  }

  rng.shuffle(edit stretches)
  stretches.join(", ")
}

test "each side of the | may have 10,000 days and no more, however they add up" (seed: u64) {
  var rng = random.new(seed)
  before = each(9_999, 10_000, 10_001)
  after = each(9_999, 10_000, 10_001)
  line = "Ann: fresh, {spread(edit rng, before)} | {spread(edit rng, after)}"
  if before <= 10_000 and after <= 10_000 {
    expect crew_of(line).map(member => (member.past.days.size, member.slots.size))
      == [(before, after)]
  } else {
    side = if before > 10_000 { "before" } else { "after" }
    expect complaint(line) == "1: a crew member may have up to 10,000 days {side} the |"
  }
}

test "a count gets the same answer if it's too large for a rule, or to add up, or to read" {
  count = each("1000001", "9223372036854775807", "9223372036854775808", "+99999999999999999999")
  expect complaint("Ann: 2 rest, {count} rest |")
    == "1: a crew member may have up to 10,000 days before the |"
  expect complaint("Ann: fresh | 2 ?, {count} ?")
    == "1: a crew member may have up to 10,000 days after the |"
}

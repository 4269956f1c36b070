import random
import ./carry_over { Past }
import ./model
import ./rules { Duties, Duty }
import ./words { Line }

// Returns the numbers of the lines that are blamed. The rules begin on line 2.
fn blamed_lines(rule_lines: [Str], days: Str) -> List<Int> {
  book = rulebook.parse("duties day night travel rest\n" + rule_lines.join("\n"))
  crew = roster.parse(book, "Ann: {days}").crew
  :stuck(day) = planner.plan(book.rules, book.duties.size, crew).outcomes[0] else return []
  rules_to_blame(book.written, book.duties.size, crew[0], day).map(rule => rule.line.number)
}

test "the days before the roster count toward the blame" {
  limits = ["at most 2 day in a row", "after night take 2 rest"]
  expect blamed_lines(limits, "fresh, 2 day | day") == [2]
  expect blamed_lines(limits, "fresh, night | day") == [3]
}

test "a rule that's only broken after the day that fails isn't blamed" {
  limits = ["at most 2 day in a row", "after night take 2 rest"]
  expect blamed_lines(limits, "fresh | night, 3 day") == [3]
}

test "no other rule is blamed if the two directions of a between line are enough" {
  limits = ["after rest take 2 travel before day", "between day and rest take 2 travel"]
  expect blamed_lines(limits, "fresh, day, rest, travel | day or rest") == [3]
}

fn can_be_filled(written: [WrittenRule], past: [Duty], slots: [Duties]) -> Bool {
  not model.solutions(written.flat_map(rule => rule.parts), past, slots).is_empty()
}

test "the blamed rules are enough to stop the day that fails, and each is needed" (seed: u64) {
  var rng = random.new(seed)
  written = List.filled_by(2 + rng.below(4), number => WrittenRule {
    line: Line { number, text: "" },
    parts: List.filled_by(1 + rng.below(2), _ => model.random_rule(edit rng)),
  })

  past = Past { is_from_fresh: true, days: model.random_days(edit rng, 4) }
  member = Member {
    line: 1,
    name: "Ann",
    past,
    slots: List.filled_by(5, _ => model.random_duties(edit rng)),
  }

  parts = written.flat_map(rule => rule.parts)
  :stuck(day) = planner.plan(parts, model.duty_count, [member]).outcomes[0] else return
  blamed = rules_to_blame(written, model.duty_count, member, day)
  slots = member.slots[..day + 1]
  expect blamed == written.filter(rule => blamed.has(rule))
  expect not can_be_filled(blamed, past.days, slots)
  for left_out in blamed {
    expect can_be_filled(blamed.filter(rule => rule != left_out), past.days, slots)
  }
}

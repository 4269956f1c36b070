import random
import ./model
import ./rulebook

test "with no rules, every duty is always allowed" {
  expect compile([], 2, [[], [1]]) == Table { duty_count: 2, rows: [[0, 0]], starts: [0, 0] }
}

test "a day of rest for each night takes little memory to compile" {
  var text = "duties day night rest\nat most 14 night in a row\n"
  for nights in 1..=14 {
    text.add("after {nights} night take {nights} rest before day\n")
  }

  // One state has nothing owed. The others have a debt of 1 to 14 days, and a run.
  expect compile(rulebook.parse(text).rules, 3, [[]]).rows.size == 106
}

// The same days pay all of these debts, so only the largest matters and the table is small.
test "many rules for one debt are compiled in time, and exactly" (seed: u64) {
  var rng = random.new(seed)
  work = rng.choice(["night", "day or night"]) else panic("there are two")
  var lines = List.filled_by(20, index => {
    "after {index + 1} {work} take {1 + index / 2 + rng.below(3)} rest before training"
  })

  rng.shuffle(edit lines)
  book = rulebook.parse("duties day night rest training\n" + lines.join("\n"))
  compiled = compile(book.rules, 4, [[]])
  var days = List<Duty>()
  for _ in 0..8 {
    days.grow_by(1 + rng.below(12), rng.below(3))
    roster = days + [3]
    expect model.follows(compiled, 0, roster) == model.accepts(book.rules, [], roster)
  }
}

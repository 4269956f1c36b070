import random
import ./compiler
import ./model
import ./rulebook

const day: Duty = 0
const night: Duty = 1
const rest: Duty = 2
const blank: Duties = [day, night, rest]

fn outcome(past: List<Duty>, slots: [Duties]) -> Outcome {
  book = rulebook.parse(
    "duties day night rest\nat most 3 day or night in a row\nafter night take 2 rest"
  ) catch _ {
    panic("these rules are valid")
  }

  compiled = compiler.compile(book.rules, 3, [past])
  complete(compiled, compiled.starts[0], slots)
}

test "a duty that's allowed today isn't offered if it spoils a later day" {
  expect outcome([], [blank, blank, [day]]) == :offers([[day, rest], [day, rest], [day]])
}

test "a roster may end with rest still owed" { expect outcome([], [blank]) == :offers([blank]) }

test "rest that's owed at the start comes first" {
  expect outcome([night, rest], [blank, blank]) == :offers([[rest], blank])
  expect outcome([night, rest], [[day], blank]) == :stuck(0)
}

test "nothing is offered if the roster can't be finished" {
  expect outcome([], [blank, [night], blank, [day], blank]) == :stuck(3)
}

test "an empty roster is complete" { expect outcome([night], []) == :offers([]) }

test "one solution is found if there are any" {
  book = rulebook.parse("duties day night rest\nafter night take 2 rest")
  compiled = compiler.compile(book.rules, 3, [[]])
  expect any_solution(compiled, 0, [[night], [day, rest], blank]) == [night, rest, rest]
  expect any_solution(compiled, 0, [[night], blank, [day]]) is none
  expect any_solution(compiled, 0, []) == []
}

test "the offers are what trying every roster finds" (seed: u64) {
  var rng = random.new(seed)
  written = model.random_rules(edit rng)
  past = model.random_days(edit rng, 6)
  slots: List<Duties> = List.filled_by(rng.below(7), _ => {
    if rng.below(2) == 0 { blank } else { model.random_duties(edit rng) }
  })

  compiled = compiler.compile(written, model.duty_count, [[], past])
  match complete(compiled, compiled.starts[1], slots) {
    :offers(offers) => {
      whole = model.solutions(written, past, slots)
      expect not whole.is_empty() and offers.size == slots.size
      for at, slot in slots {
        expect offers[at] == slot.filter(duty => whole.any(roster => roster[at] == duty))
      }
    }
    :stuck(at) => {
      expect not model.solutions(written, past, slots[..at]).is_empty()
      expect model.solutions(written, past, slots[..at + 1]).is_empty()
    }
  }
}

test "the best solution gives up something today for more later" {
  book = rulebook.parse("duties day night rest\nafter night take 2 rest")
  compiled = compiler.compile(book.rules, 3, [[]])
  worth: Worth = [[1, 3, 0], [5, 0, 0], [0, 0, 0]]
  expect best_solution(compiled, 0, [blank, blank, blank], worth) == [day, day, day]
  expect best_solution(compiled, 0, [blank, [night, rest], blank], worth) == [night, night, night]
  expect best_solution(compiled, 0, [[night], blank, [day]], worth) is none
  expect best_solution(compiled, 0, [], []) == []
}

test "the best solution is what trying every roster finds" (seed: u64) {
  var rng = random.new(seed)
  written = model.random_rules(edit rng)
  past = model.random_days(edit rng, 6)
  slots: List<Duties> = List.filled_by(rng.below(7), _ => {
    if rng.below(2) == 0 { blank } else { model.random_duties(edit rng) }
  })

  worth: Worth = slots.map(_ => List.filled_by(model.duty_count, _ => rng.below(3) - 1))
  expected = model.solutions(written, past, slots).min_by(roster => {
    (-List.filled_by(roster.size, at => worth[at][roster[at]]).sum(), roster)
  })

  compiled = compiler.compile(written, model.duty_count, [past])
  expect best_solution(compiled, compiled.starts[0], slots, worth) == expected
}

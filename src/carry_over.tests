import random
import ./model
import ./rules { FollowUp, Run }

const night: Duty = 0
const travel: Duty = 1
const rest: Duty = 2

const at_most_two = Rule.at_most(Run { duties: [night], days: 2 })
const at_least_three = Rule.at_least(Run { duties: [night], days: 3 })

const two_rest = Rule.follow_up(FollowUp {
  run: Run { duties: [night], days: 1 },
  days: 2,
  owed: [rest],
  held_back: [night],
})

fn listed(days: List<Duty>) -> Past { Past { is_from_fresh: false, days } }

fn fresh(days: List<Duty>) -> Past { Past { is_from_fresh: true, days } }

test "a past that's too short could hide a debt or the start of a run" {
  expect not listed([]).settles(two_rest) and fresh([]).settles(two_rest)
  expect not listed([travel, rest]).settles(two_rest)
  expect listed([rest, rest]).settles(two_rest)
  expect listed([night, travel]).settles(two_rest)
  expect not listed([night]).settles(at_most_two)
  expect listed([rest, night]).settles(at_most_two)
}

test "no earlier days change what may follow a past that settles a rule" (seed: u64) {
  var rng = random.new(seed)
  rule = model.random_rule(edit rng)
  past = listed(model.random_days(edit rng, 6))
  if not past.settles(rule) { return }
  for earlier in model.all_rosters(3) {
    for roster in model.all_rosters(3) {
      expect model.accepts([rule], earlier + past.days, roster)
        == model.accepts([rule], past.days, roster)
    }
  }
}

// Returns every list of so many days, from the model's duties and one that no rule names.
fn any_days(size: Size) -> List<List<Duty>> {
  var lists: List<List<Duty>> = [[]]
  for _ in 0..size {
    lists = lists.flat_map(days => List.filled_by(model.duty_count + 1, duty => days + [duty]))
  }

  lists
}

test "a past is only refused if some earlier days would change what may follow it" (seed: u64) {
  var rng = random.new(seed)
  rule = model.random_rule(edit rng)
  days = model.random_days(edit rng, 6)
  rosters = any_days(2)
  for size in 0..=days.size {
    past = listed(days[..size])
    expect past.settles(rule) or any_days(4).any(earlier => rosters.any(roster => {
      model.accepts([rule], earlier + past.days, roster) != model.accepts([rule], past.days, roster)
    }))
  }
}

test "debts" {
  expect fresh([night]).debt(two_rest) == Debt { when_run_ends: 2 }
  expect fresh([night, travel]).debt(two_rest) == Debt { now: 2 }
  expect fresh([night, rest, travel]).debt(two_rest) == Debt { now: 1 }
  expect fresh([night, rest, rest]).debt(two_rest) == Debt {}
  expect fresh([night]).debt(at_least_three) == Debt { now: 2 }
  expect fresh([night, night, night]).debt(at_least_three) == Debt {}
  expect fresh([night]).debt(at_most_two) == Debt {}
}

test "a new run doesn't hide the rest that's still owed for the last one" {
  expect fresh([night, rest, night]).debt(two_rest) == Debt { now: 1, when_run_ends: 2 }
}

// Returns the fewest days of `payment` that the plain reading asks for before it allows `wanted`.
fn days_demanded(rule: Rule, past: [Duty], payment: Duty, wanted: Duty) -> Int {
  var days = copy past
  while not model.accepts([rule], days, [wanted]) { days.push(payment) }
  days.size - past.size
}

test "the days owed to a short run are those that it needs before it may end" (seed: u64) {
  var rng = random.new(seed)
  rule = Rule.at_least(Run { duties: [night, travel], days: 1 + rng.below(5) })
  past = model.random_days(edit rng, 8)
  expect fresh(past).debt(rule) == Debt { now: days_demanded(rule, past, night, rest) }
}

test "the rest owed is the least that has to be taken before a duty that's held back" (seed: u64) {
  var rng = random.new(seed)
  work: List<List<Duty>> = [[night], [travel], [night, travel]]
  run = Run { duties: work[rng.below(3)], days: 1 + rng.below(3) }
  held_back = work[rng.below(3)]
  rule = Rule.follow_up(FollowUp { run, days: 1 + rng.below(4), owed: [rest], held_back })
  past = model.random_days(edit rng, 10)
  debt = fresh(past).debt(rule)
  is_on_run = past.last_items(run.days).count(duty => run.duties.has(duty)) == run.days
  for duty in held_back {
    if not is_on_run {
      expect debt == Debt { now: days_demanded(rule, past, rest, duty) }
      continue
    }

    expect debt.when_run_ends == 1 + days_demanded(rule, past + [rest], rest, duty)
    expect (debt.now == 0) == run.duties.all(next => model.accepts([rule], past, [next]))
  }
}

test "a run isn't called too short if it may have begun before the listed days" {
  expect listed([night, rest]).last_breach(at_least_three) is none
  expect fresh([night, rest]).last_breach(at_least_three) == 1
  expect listed([night, night, night, night, rest]).last_breach(at_most_two) == 2
}

test "a breach that's reported happened, whatever came earlier" (seed: u64) {
  var rng = random.new(seed)
  rule = model.random_rule(edit rng)
  days = model.random_days(edit rng, 10)
  broken = List.filled_by(days.size, day => model.is_broken_on(rule, days, day))
  expect fresh(days).last_breach(rule)
    == broken.find_last_where(is_broken => is_broken).map(day => Size(days.size - day))
  days_ago = listed(days).last_breach(rule) else return
  for earlier in model.all_rosters(3) {
    expect model.is_broken_on(rule, earlier + days, earlier.size + days.size - days_ago)
  }
}

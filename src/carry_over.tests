import random
import ./model
import ./rules { FollowUp, Run }

const night: Duty = 0
const travel: Duty = 1
const rest: Duty = 2

const at_most_two = Rule.at_most(Run { duties: [night], days: 2 })
const at_least_three = Rule.at_least(Run { duties: [night], days: 3 })

const two_rest = Rule.follow_up(FollowUp {
  run: Run { duties: [night], days: 1 },
  days: 2,
  owed: [rest],
  held_back: [night],
})

fn listed(days: List<Duty>) -> Past { Past { is_from_fresh: false, days } }

fn fresh(days: List<Duty>) -> Past { Past { is_from_fresh: true, days } }

test "a past that's too short could hide a debt or the start of a run" {
  expect not listed([]).settles(two_rest) and fresh([]).settles(two_rest)
  expect not listed([travel, rest]).settles(two_rest)
  expect listed([rest, rest]).settles(two_rest)
  expect listed([night, travel]).settles(two_rest)
  expect not listed([night]).settles(at_most_two)
  expect listed([rest, night]).settles(at_most_two)
}

test "debts" {
  expect fresh([night]).debt(two_rest) == :when_run_ends(2)
  expect fresh([night, travel]).debt(two_rest) == :now(2)
  expect fresh([night, rest, travel]).debt(two_rest) == :now(1)
  expect fresh([night, rest, rest]).debt(two_rest) is none
  expect fresh([night]).debt(at_least_three) == :now(2)
  expect fresh([night, night, night]).debt(at_least_three) is none
  expect fresh([night]).debt(at_most_two) is none
}

test "a run isn't called too short if it may have begun before the listed days" {
  expect listed([night, rest]).last_breach(at_least_three) is none
  expect fresh([night, rest]).last_breach(at_least_three) == 1
  expect listed([night, night, night, night, rest]).last_breach(at_most_two) == 2
}

test "no earlier days change what may follow a past that settles a rule" (seed: u64) {
  var rng = random.new(seed)
  rule = model.random_rule(edit rng)
  past = listed(model.random_days(edit rng, 6))
  if not past.settles(rule) { return }
  for earlier in model.all_rosters(3) {
    for roster in model.all_rosters(3) {
      expect model.accepts([rule], earlier + past.days, roster)
        == model.accepts([rule], past.days, roster)
    }
  }
}

test "a breach that's reported happened, whatever came earlier" (seed: u64) {
  var rng = random.new(seed)
  rule = model.random_rule(edit rng)
  days = model.random_days(edit rng, 10)
  broken = List.filled_by(days.size, day => model.is_broken_on(rule, days, day))
  expect fresh(days).last_breach(rule)
    == broken.find_last_where(is_broken => is_broken).map(day => Size(days.size - day))
  days_ago = listed(days).last_breach(rule) else return
  for earlier in model.all_rosters(3) {
    expect model.is_broken_on(rule, earlier + days, earlier.size + days.size - days_ago)
  }
}

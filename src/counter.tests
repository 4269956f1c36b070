import random
import ./model
import ./rules { Run }

const day: Duty = 0
const night: Duty = 1
const travel: Duty = 2
const rest: Duty = 3

const rest_after_nights = Rule.follow_up(FollowUp {
  run: Run { duties: [night], days: 2 },
  days: 2,
  owed: [rest],
  held_back: [day, night],
})

fn choices(rule: Rule, past: [Duty]) -> List<Duty> {
  [day, night, travel, rest].filter(duty => allows(rule, after(rule, past), duty))
}

test "a run may reach its upper limit, and not pass it" {
  rule = Rule.at_most(Run { duties: [day, night], days: 2 })
  expect choices(rule, [day]) == [day, night, travel, rest]
  expect choices(rule, [day, night]) == [travel, rest]
  expect choices(rule, [day, night, travel, day]) == [day, night, travel, rest]
}

test "a run that has begun has to reach its lower limit" {
  rule = Rule.at_least(Run { duties: [night], days: 2 })
  expect choices(rule, []) == [day, night, travel, rest]
  expect choices(rule, [night]) == [night]
  expect choices(rule, [night, night]) == [day, night, travel, rest]
}

test "a follow-up is owed once a long enough run ends, and only its own duties pay it" {
  expect choices(rest_after_nights, [night]) == [day, night, travel, rest]
  expect choices(rest_after_nights, [night, night]) == [night, travel, rest]
  expect choices(rest_after_nights, [night, night, travel, travel, rest]) == [travel, rest]
  expect choices(rest_after_nights, [night, night, rest, travel, rest])
    == [day, night, travel, rest]
}

test "breaking a rule cancels no debt" {
  expect choices(rest_after_nights, [night, night, rest, day]) == [travel, rest]
}

test "a counter agrees with the plain reading on every short roster" (seed: u64) {
  var rng = random.new(seed)
  rule = model.random_rule(edit rng)
  past = model.random_days(edit rng, 8)
  for ending in model.all_rosters(4) {
    days = past + ending
    last = days.size - 1
    expect allows(rule, after(rule, days[..last]), days[last])
      != model.is_broken_on(rule, days, last)
  }
}

// Each rule as a counter machine: two small numbers stand in for all the days that have gone by.
import ./rules { Duty, FollowUp, Rule, Run, breaks, days_had, ends_run, has_run }

part proofs/counter

pub type Count = Int where it >= 0

// The default is for someone who's fresh, with no run under way and nothing owed.
pub data Counter {
  // The current run's length, which stops rising at the length that the rule names.
  run: Count = 0,
  owed: Count = 0,  // The days of follow-up that are left from a run that has ended.
}

// Returns a counter that no days can go above, in either of its numbers.
pub fn highest(rule: Rule) -> Counter {
  owed = if rule is :follow_up(follow_up) { follow_up.days } else { 0 }
  Counter { run: rule.run().days, owed }
}

// Returns the days that are owed on the morning of `duty`, which may itself end the run.
fn due(follow_up: FollowUp, counter: Counter, duty: Duty) -> Count {
  is_ending = counter.run >= follow_up.run.days and not follow_up.run.duties.has(duty)
  if is_ending { follow_up.days } else { counter.owed }
}

pub fn allows(rule: Rule, counter: Counter, duty: Duty) -> Bool {
  match rule {
    :at_most(run) => not run.duties.has(duty) or counter.run < run.days
    :at_least(run) => run.duties.has(duty) or counter.run == 0 or counter.run >= run.days
    :follow_up(follow_up) => not follow_up.held_back.has(duty) or due(follow_up, counter, duty) == 0
  }
}

// Counts a day, even one that the rule doesn't allow, since that can happen before a roster starts.
pub fn step(rule: Rule, counter: Counter, duty: Duty) -> Counter {
  limit = rule.run()
  run = if limit.duties.has(duty) { min(counter.run, limit.days - 1) + 1 } else { 0 }
  :follow_up(follow_up) = rule else return Counter { run }
  owed = due(follow_up, counter, duty)
  Counter { run, owed: if owed > 0 and follow_up.owed.has(duty) { owed - 1 } else { owed } }
}

// Returns the counter after these days, by default for someone who was fresh before them.
pub fn after(rule: Rule, days: [Duty], start: Counter = Counter {}) -> Counter {
  claim result == replay(rule, start, days, days.size)

  var counter = start
  for duty in days { counter = step(rule, counter, duty) }

  counter
}

// Returns the roster's first day that breaks the rule, for someone who was fresh before `past`.
pub fn first_breach(rule: Rule, past: [Duty], roster: [Duty]) -> Size? {
  claim if result is some(day) { breaks(rule, past + roster, past.size + day) }
  claim every day in 0..(result else roster.size) {
    not breaks(rule, past + roster, past.size + day)
  }

  var counter = after(rule, past)
  for day, duty in roster {
    invariant counter == replay(rule, Counter {}, past + roster, past.size + day)

    proof matches_rule(rule, past + roster, past.size + day)
    if not allows(rule, counter, duty) { return day }
    counter = step(rule, counter, duty)
  }

  none
}

// Clears the part of a counter that makes no difference to any later day.
pub fn simplified(rule: Rule, counter: Counter) -> Counter {
  match rule {
    :at_least(Run { days: 1, .. }) => Counter {}
    :follow_up(follow_up) if counter.run >= follow_up.run.days => {
      // What's left from an earlier run only matters if it limits how this one can go on.
      is_held_back = follow_up.run.duties.any(duty => follow_up.held_back.has(duty))
      if is_held_back { counter } else { Counter { run: counter.run } }
    }
    else => counter
  }
}

// The counter after the first `count` of these days.
pub spec fn replay(rule: Rule, start: Counter, days: [Duty], count: Int) -> Counter {
  if 0 < count <= days.size {
    step(rule, replay(rule, start, days, count - 1), days[count - 1])
  } else {
    start
  }
}

// Counting can stop after the past, and go on from there.
pub proof fn replay_joined(rule: Rule, start: Counter, past: [Duty], roster: [Duty], count: Int) {
  require 0 <= count <= roster.size
  claim replay(rule, start, past + roster, past.size + count)
    == replay(rule, replay(rule, start, past, past.size), roster, count)

  if count > 0 { replay_joined(rule, start, past, roster, count - 1) }
}

// A counter refuses a day exactly when that day breaks its rule.
pub proof fn matches_rule(rule: Rule, days: [Duty], day: Int) {
  require 0 <= day < days.size
  claim allows(rule, replay(rule, Counter {}, days, day), days[day]) == not breaks(rule, days, day)

  replay_counts_run(rule, days, day)
  if rule is :follow_up(follow_up) { replay_counts_debt(follow_up, days, day) }
}

// Why a past that brings the lowest and the highest counter together leaves nothing unknown.
part of carry_over

spec fn is_within(low: Counter, high: Counter) -> Bool {
  low.run <= high.run and low.owed <= high.owed
}

spec fn is_highest(rule: Rule, high: Counter) -> Bool {
  high.run == rule.run().days
    and high.owed == if rule is :follow_up(follow_up) { follow_up.days } else { 0 }
}

proof fn replay_stays_below(
  rule: Rule,
  highest: Counter,
  start: Counter,
  days: [Duty],
  count: Int,
) {
  require is_highest(rule, highest) and is_within(start, highest) and 0 <= count <= days.size
  claim is_within(counter.replay(rule, start, days, count), highest)
}

proof fn replay_keeps_order(
  rule: Rule,
  highest: Counter,
  low: Counter,
  high: Counter,
  days: [Duty],
  count: Int,
) {
  require is_highest(rule, highest) and is_within(low, high) and is_within(high, highest)
  require 0 <= count <= days.size
  claim is_within(counter.replay(rule, low, days, count), counter.replay(rule, high, days, count))

  if count > 0 {
    replay_keeps_order(rule, highest, low, high, days, count - 1)
    replay_stays_below(rule, highest, low, days, count - 1)
  }
}

spec fn starts_meet(rule: Rule, highest: Counter, days: [Duty]) -> Bool {
  counter.simplified(rule, counter.replay(rule, Counter {}, days, days.size))
    == counter.simplified(rule, counter.replay(rule, highest, days, days.size))
}

proof fn earlier_days_are_forgotten(
  rule: Rule,
  highest: Counter,
  earlier: [Duty],
  days: [Duty],
  roster: [Duty],
  day: Int,
) {
  require is_highest(rule, highest) and 0 <= day < roster.size
  require starts_meet(rule, highest, days)
  claim breaks(rule, earlier + days + roster, earlier.size + days.size + day)
    == breaks(rule, days + roster, days.size + day)

  start = counter.replay(rule, Counter {}, earlier, earlier.size)
  replay_keeps_order(rule, highest, Counter {}, start, days, days.size)
  replay_keeps_order(rule, highest, start, highest, days, days.size)
  counter.replay_joined(rule, Counter {}, earlier, days, days.size)
  counter.replay_joined(rule, Counter {}, earlier + days, roster, day)
  counter.replay_joined(rule, Counter {}, days, roster, day)
  counter.alike_counters_stay_alike(
    rule,
    counter.replay(rule, Counter {}, days, days.size),
    counter.replay(rule, start, days, days.size),
    roster,
    day,
  )
  counter.matches_rule(rule, earlier + days + roster, earlier.size + days.size + day)
}

proof fn meeting_is_enough(past: Past, rule: Rule, highest: Counter) {
  require past.is_from_fresh or is_highest(rule, highest)
  require starts_meet(rule, highest, past.days)
  claim past.is_enough_for(rule)

  if past.is_from_fresh { return }
  prove every earlier: List<Duty> {
    every roster: List<Duty> {
      every day in 0..roster.size {
        breaks(rule, earlier + past.days + roster, earlier.size + past.days.size + day)
          == breaks(rule, past.days + roster, past.days.size + day)
      }
    }
  } by {
    earlier_days_are_forgotten(rule, highest, earlier, past.days, roster, day)
  }
}

// A past that goes back far enough still does once more days have been added to it.
pub proof fn later_days_stay_settled(rule: Rule, past: Past, later: [Duty], whole: Past) {
  require past.settles(rule)
  require whole.is_from_fresh == past.is_from_fresh and whole.days == past.days + later
  claim whole.settles(rule)

  highest = past.highest_start(rule)
  counter.replay_joined(rule, Counter {}, past.days, later, later.size)

  // Counting from the highest start can be split at the same day, where the two have met.
  counter.replay_joined(rule, highest, past.days, later, later.size)
  if later.size > 0 {
    counter.alike_counters_stay_alike(
      rule,
      counter.replay(rule, Counter {}, past.days, past.days.size),
      counter.replay(rule, highest, past.days, past.days.size),
      later,
      later.size - 1,
    )
  }
}

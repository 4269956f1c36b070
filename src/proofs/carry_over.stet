// Why a past that brings the lowest and the highest counter together leaves nothing unknown.
part of carry_over

spec fn is_within(low: Counter, high: Counter) -> Bool {
  low.run <= high.run and low.owed <= high.owed
}

spec fn is_highest(rule: Rule, high: Counter) -> Bool {
  high.run == rule.run().days
    and high.owed == if rule is :follow_up(follow_up) { follow_up.days } else { 0 }
}

proof fn replay_stays_below(
  rule: Rule,
  highest: Counter,
  start: Counter,
  days: [Duty],
  count: Int,
) {
  require is_highest(rule, highest) and is_within(start, highest) and 0 <= count <= days.size
  claim is_within(counter.replay(rule, start, days, count), highest)
}

proof fn replay_keeps_order(
  rule: Rule,
  highest: Counter,
  low: Counter,
  high: Counter,
  days: [Duty],
  count: Int,
) {
  require is_highest(rule, highest) and is_within(low, high) and is_within(high, highest)
  require 0 <= count <= days.size
  claim is_within(counter.replay(rule, low, days, count), counter.replay(rule, high, days, count))

  if count > 0 {
    replay_keeps_order(rule, highest, low, high, days, count - 1)
    replay_stays_below(rule, highest, low, days, count - 1)
  }
}

spec fn starts_meet(rule: Rule, highest: Counter, days: [Duty]) -> Bool {
  counter.simplified(rule, counter.replay(rule, Counter {}, days, days.size))
    == counter.simplified(rule, counter.replay(rule, highest, days, days.size))
}

proof fn earlier_days_are_forgotten(
  rule: Rule,
  highest: Counter,
  earlier: [Duty],
  days: [Duty],
  roster: [Duty],
  day: Int,
) {
  require is_highest(rule, highest) and 0 <= day < roster.size
  require starts_meet(rule, highest, days)
  claim breaks(rule, earlier + days + roster, earlier.size + days.size + day)
    == breaks(rule, days + roster, days.size + day)

  start = counter.replay(rule, Counter {}, earlier, earlier.size)
  replay_keeps_order(rule, highest, Counter {}, start, days, days.size)
  replay_keeps_order(rule, highest, start, highest, days, days.size)
  counter.replay_joined(rule, Counter {}, earlier, days, days.size)
  counter.replay_joined(rule, Counter {}, earlier + days, roster, day)
  counter.replay_joined(rule, Counter {}, days, roster, day)
  counter.alike_counters_stay_alike(
    rule,
    counter.replay(rule, Counter {}, days, days.size),
    counter.replay(rule, start, days, days.size),
    roster,
    day,
  )
  counter.matches_rule(rule, earlier + days + roster, earlier.size + days.size + day)
}

proof fn meeting_is_enough(past: Past, rule: Rule, highest: Counter) {
  require past.is_from_fresh or is_highest(rule, highest)
  require starts_meet(rule, highest, past.days)
  claim past.is_enough_for(rule)

  if past.is_from_fresh { return }
  prove every earlier: List<Duty> {
    every roster: List<Duty> {
      every day in 0..roster.size {
        breaks(rule, earlier + past.days + roster, earlier.size + past.days.size + day)
          == breaks(rule, past.days + roster, past.days.size + day)
      }
    }
  } by {
    earlier_days_are_forgotten(rule, highest, earlier, past.days, roster, day)
  }
}

proof fn alike_counters_judge_alike(rule: Rule, first: [Duty], second: [Duty]) {
  require counter.simplified(rule, counter.replay(rule, Counter {}, first, first.size))
    == counter.simplified(rule, counter.replay(rule, Counter {}, second, second.size))
  claim judges_alike(rule, first, second)

  prove every roster: List<Duty> {
    every day in 0..roster.size {
      breaks(rule, first + roster, first.size + day)
        == breaks(rule, second + roster, second.size + day)
    }
  } by {
    counter.replay_joined(rule, Counter {}, first, roster, day)
    counter.replay_joined(rule, Counter {}, second, roster, day)
    counter.alike_counters_stay_alike(
      rule,
      counter.replay(rule, Counter {}, first, first.size),
      counter.replay(rule, Counter {}, second, second.size),
      roster,
      day,
    )
    counter.matches_rule(rule, first + roster, first.size + day)
  }
}

// Counting from a later day gives a counter that's no higher.
pub proof fn more_days_lose_nothing(whole: Past, rule: Rule, fewer: Size, more: Size) {
  require fewer <= more <= whole.days.size and whole.can_cut_to(fewer, rule)
  claim judges_alike(rule, whole.days, whole.days.last_items(more))

  highest = Past { is_from_fresh: false, days: [] }.highest_start(rule)
  cut = whole.days[..whole.days.size - more]
  added = whole.days[whole.days.size - more..whole.days.size - fewer]
  latest = whole.days.last_items(fewer)
  prove whole.days == cut + added + latest and whole.days.last_items(more) == added + latest
  after_cut = counter.replay(rule, Counter {}, cut, cut.size)
  low = counter.replay(rule, Counter {}, added, added.size)
  high = counter.replay(rule, after_cut, added, added.size)
  replay_stays_below(rule, highest, Counter {}, cut, cut.size)
  replay_keeps_order(rule, highest, Counter {}, after_cut, added, added.size)
  replay_keeps_order(rule, highest, Counter {}, low, latest, latest.size)
  replay_keeps_order(rule, highest, low, high, latest, latest.size)
  counter.replay_joined(rule, Counter {}, cut, added, added.size)
  counter.replay_joined(rule, Counter {}, cut + added, latest, latest.size)
  counter.replay_joined(rule, Counter {}, added, latest, latest.size)
  alike_counters_judge_alike(rule, whole.days, whole.days.last_items(more))
}

// The runs that ended before the roster ask for just what the counter says is owed.
proof fn earlier_runs_leave_the_counted_debt(
  follow_up: FollowUp,
  past: [Duty],
  roster: [Duty],
  day: Int,
) {
  require 0 <= day < roster.size
  claim (days_had(follow_up.owed, roster, 0, day)
      < counter.replay(:follow_up(follow_up), Counter {}, past, past.size).owed)
    == any end in 0..past.size {
      ends_run(follow_up.run, past + roster, end)
        and days_had(follow_up.owed, past + roster, end, past.size + day) < follow_up.days
    }

  counter.replay_counts_debt(follow_up, past, past.size)
}

// A past that goes back far enough still does once more days have been added to it.
pub proof fn later_days_stay_settled(rule: Rule, past: Past, later: [Duty], whole: Past) {
  require past.settles(rule)
  require whole.is_from_fresh == past.is_from_fresh and whole.days == past.days + later
  claim whole.settles(rule)

  highest = past.highest_start(rule)
  counter.replay_joined(rule, Counter {}, past.days, later, later.size)

  // Counting from the highest start can be split at the same day, where the two have met.
  counter.replay_joined(rule, highest, past.days, later, later.size)
  if later.size > 0 {
    counter.alike_counters_stay_alike(
      rule,
      counter.replay(rule, Counter {}, past.days, past.days.size),
      counter.replay(rule, highest, past.days, past.days.size),
      later,
      later.size - 1,
    )
  }
}

// The day ends a run that began with the first listed day, under a rule that wants it longer.
spec fn may_be_excused(rule: Rule, days: [Duty], day: Int) -> Bool {
  rule is :at_least(least) and has_run(least.duties, days, day, day)
}

proof fn only_a_first_run_is_excused(rule: Rule, is_from_fresh: Bool, days: [Duty], day: Int) {
  claim shows_breach(rule, is_from_fresh, days, day)
    == (breaks(rule, days, day) and (is_from_fresh or not may_be_excused(rule, days, day)))

  if not breaks(rule, days, day) { return }
  if may_be_excused(rule, days, day) {
    excuse: List<Duty> = List.filled(rule.run().days, days[0])
    prove not breaks(rule, excuse + days, excuse.size + day)
  }
}

proof fn highest_start_lasts_one_run(least: Run, highest: Counter, days: [Duty], day: Int) {
  require is_highest(:at_least(least), highest) and 0 <= day <= days.size
  claim counter.replay(:at_least(least), highest, days, day)
    == if has_run(least.duties, days, day, day) {
      highest
    } else {
      counter.replay(:at_least(least), Counter {}, days, day)
    }

  if day > 0 { highest_start_lasts_one_run(least, highest, days, day - 1) }
}

proof fn two_starts_show_breaches(past: Past, rule: Rule, highest: Counter, day: Int) {
  require 0 <= day < past.days.size
  require if past.is_from_fresh { highest == Counter {} } else { is_highest(rule, highest) }
  claim shows_breach(rule, past.is_from_fresh, past.days, day)
    == (not counter.allows(rule, counter.replay(rule, Counter {}, past.days, day), past.days[day])
      and not counter.allows(rule, counter.replay(rule, highest, past.days, day), past.days[day]))

  counter.matches_rule(rule, past.days, day)
  if past.is_from_fresh { return }
  only_a_first_run_is_excused(rule, false, past.days, day)
  if rule is :at_least(least) {
    highest_start_lasts_one_run(least, highest, past.days, day)
  } else {
    replay_keeps_order(rule, highest, Counter {}, highest, past.days, day)
  }
}

// A cut can only make up a breach with "fresh" before it, and then only of an "at least" rule.
pub proof fn cut_shows_no_more(whole: Past, rule: Rule, start: Int, cut: Past) {
  require 0 <= start <= whole.days.size and cut.days == whole.days[start..]
  require if cut.is_from_fresh and rule is :at_least(_) { whole.can_start_fresh(rule, start) }
  claim every day in 0..cut.days.size {
    if shows_breach(rule, cut.is_from_fresh, cut.days, day) {
      shows_breach(rule, whole.is_from_fresh, whole.days, start + day)
    }
  } by {
    only_a_first_run_is_excused(rule, cut.is_from_fresh, cut.days, day)
  }
}

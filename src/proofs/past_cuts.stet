// Why a cut that leaves the counters alike loses nothing, and why only "fresh" in the middle of a
// run can make up a breach.
part of carry_over

proof fn alike_counters_judge_alike(rule: Rule, first: [Duty], second: [Duty]) {
  require counter.simplified(rule, counter.replay(rule, Counter {}, first, first.size))
    == counter.simplified(rule, counter.replay(rule, Counter {}, second, second.size))
  claim judges_alike(rule, first, second)

  prove every roster: List<Duty> {
    every day in 0..roster.size {
      breaks(rule, first + roster, first.size + day)
        == breaks(rule, second + roster, second.size + day)
    }
  } by {
    counter.replay_joined(rule, Counter {}, first, roster, day)
    counter.replay_joined(rule, Counter {}, second, roster, day)
    counter.alike_counters_stay_alike(
      rule,
      counter.replay(rule, Counter {}, first, first.size),
      counter.replay(rule, Counter {}, second, second.size),
      roster,
      day,
    )
    counter.matches_rule(rule, first + roster, first.size + day)
  }
}

// Counting from a later day gives a counter that's no higher.
pub proof fn more_days_lose_nothing(whole: Past, rule: Rule, fewer: Size, more: Size) {
  require fewer <= more <= whole.days.size and whole.can_cut_to(fewer, rule)
  claim judges_alike(rule, whole.days, whole.days.last_items(more))

  highest = counter.highest(rule)
  cut = whole.days[..whole.days.size - more]
  added = whole.days[whole.days.size - more..whole.days.size - fewer]
  latest = whole.days.last_items(fewer)
  prove whole.days == cut + added + latest and whole.days.last_items(more) == added + latest
  after_cut = counter.replay(rule, Counter {}, cut, cut.size)
  low = counter.replay(rule, Counter {}, added, added.size)
  high = counter.replay(rule, after_cut, added, added.size)
  replay_stays_below(rule, highest, Counter {}, cut, cut.size)
  replay_keeps_order(rule, highest, Counter {}, after_cut, added, added.size)
  replay_keeps_order(rule, highest, Counter {}, low, latest, latest.size)
  replay_keeps_order(rule, highest, low, high, latest, latest.size)
  counter.replay_joined(rule, Counter {}, cut, added, added.size)
  counter.replay_joined(rule, Counter {}, cut + added, latest, latest.size)
  counter.replay_joined(rule, Counter {}, added, latest, latest.size)
  alike_counters_judge_alike(rule, whole.days, whole.days.last_items(more))
}

// A cut can only make up a breach with "fresh" before it, and then only of an "at least" rule.
pub proof fn cut_shows_no_more(whole: Past, rule: Rule, start: Int, cut: Past) {
  require 0 <= start <= whole.days.size and cut.days == whole.days[start..]
  require if cut.is_from_fresh and rule is :at_least(least) { whole.is_safe_start(least, start) }
  claim every day in 0..cut.days.size {
    if cut.shows_breach(rule, day) { whole.shows_breach(rule, start + day) }
  } by {
    only_a_first_run_is_excused(cut, rule, day)
  }
}

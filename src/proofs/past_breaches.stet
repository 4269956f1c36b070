// Why counting from the lowest and the highest start is enough to show a breach: earlier days can
// only excuse a first run that looks too short.
part of carry_over

// The day ends a run that began with the first listed day, under a rule that wants it longer.
spec fn may_be_excused(rule: Rule, days: [Duty], day: Int) -> Bool {
  rule is :at_least(least) and has_run(least.duties, days, day, day)
}

proof fn only_a_first_run_is_excused(past: Past, rule: Rule, day: Int) {
  claim past.shows_breach(rule, day)
    == (breaks(rule, past.days, day)
      and (past.is_from_fresh or not may_be_excused(rule, past.days, day)))

  if not breaks(rule, past.days, day) { return }
  if may_be_excused(rule, past.days, day) {
    excuse: List<Duty> = List.filled(rule.run().days, past.days[0])
    prove not breaks(rule, excuse + past.days, excuse.size + day)
  }
}

proof fn highest_start_lasts_one_run(least: Run, highest: Counter, days: [Duty], day: Int) {
  require is_highest(:at_least(least), highest) and 0 <= day <= days.size
  claim counter.replay(:at_least(least), highest, days, day)
    == if has_run(least.duties, days, day, day) {
      highest
    } else {
      counter.replay(:at_least(least), Counter {}, days, day)
    }

  if day > 0 { highest_start_lasts_one_run(least, highest, days, day - 1) }
}

proof fn two_starts_show_breaches(past: Past, rule: Rule, highest: Counter, day: Int) {
  require 0 <= day < past.days.size
  require if past.is_from_fresh { highest == Counter {} } else { is_highest(rule, highest) }
  claim past.shows_breach(rule, day)
    == (not counter.allows(rule, counter.replay(rule, Counter {}, past.days, day), past.days[day])
      and not counter.allows(rule, counter.replay(rule, highest, past.days, day), past.days[day]))

  counter.matches_rule(rule, past.days, day)
  if past.is_from_fresh { return }
  only_a_first_run_is_excused(past, rule, day)
  if rule is :at_least(least) {
    highest_start_lasts_one_run(least, highest, past.days, day)
  } else {
    replay_keeps_order(rule, highest, Counter {}, highest, past.days, day)
  }
}

// The days that a past leaves owed, and lemmas that say that the rules demand just those.
part of carry_over

// These don't add up, since the count starts again when the current run ends.
pub data Debt { now: Count = 0, when_run_ends: Count = 0 }

// Returns the days that the rule is owed as the roster begins.
pub fn Past.debt(self, rule: Rule) -> Debt {
  // The two lemmas below tie `now` to what the rules demand.
  claim match rule {
    :at_most(_) => result == Debt {}
    :at_least(least) =>
      result.when_run_ends == 0 and (result.now == 0 or has_run(least.duties, @days, @days.size, 1))
    :follow_up(follow_up) => result.when_run_ends
      == if has_run(follow_up.run.duties, @days, @days.size, follow_up.run.days) {
        follow_up.days
      } else {
        0
      }
  }

  proof counter.replay_counts_run(rule, @days, @days.size)
  Counter { run, owed } = @carried(rule)
  match rule {
    :at_most(_) => Debt {}
    :at_least(least) => Debt { now: if run == 0 { 0 } else { least.days - run } }
    :follow_up(follow_up) if run >= follow_up.run.days => Debt {
      now: owed,
      when_run_ends: follow_up.days,
    }
    :follow_up(_) => Debt { now: owed }
  }
}

// Returns what a rule of several parts is owed. The same days pay both directions of a "between"
// line, so their debts don't add up.
pub fn Past.largest_debt(self, parts: [Rule]) -> Debt {
  claim every part in parts {
    @debt(part).now <= result.now and @debt(part).when_run_ends <= result.when_run_ends
  }

  claim result.now == 0 or any part in parts { @debt(part).now == result.now }
  claim result.when_run_ends == 0
    or any part in parts { @debt(part).when_run_ends == result.when_run_ends }

  var largest = Debt {}
  for part in parts {
    debt = @debt(part)
    largest.now = max(largest.now, debt.now)
    largest.when_run_ends = max(largest.when_run_ends, debt.when_run_ends)
  }

  largest
}

// A run that's under way may end once it has had the days that are shown as owed, and no sooner.
pub proof fn short_run_needs_its_debt(least: Run, past: Past, roster: [Duty], day: Int) {
  require 0 <= day < roster.size and not least.duties.has(roster[day])
  require has_run(least.duties, past.days + roster, past.days.size + day, day + 1)
  claim breaks(:at_least(least), past.days + roster, past.days.size + day)
    == (day < past.debt(:at_least(least)).now)

  counter.replay_counts_run(:at_least(least), past.days, past.days.size)
}

// A duty is held back until the days that are shown as owed at the start have been had. After that,
// only a run that ends within the roster can hold it back.
pub proof fn follow_up_needs_its_debt(follow_up: FollowUp, past: Past, roster: [Duty], day: Int) {
  require 0 <= day < roster.size and follow_up.held_back.has(roster[day])
  claim breaks(:follow_up(follow_up), past.days + roster, past.days.size + day)
    == (days_had(follow_up.owed, roster, 0, day) < past.debt(:follow_up(follow_up)).now
      or any end in 0..day + 1 {
        ends_run(follow_up.run, past.days + roster, past.days.size + end)
          and days_had(follow_up.owed, roster, end, day) < follow_up.days
      })

  earlier_runs_leave_the_counted_debt(follow_up, past.days, roster, day)
  prove every end in past.days.size..past.days.size + day + 1 {
    days_had(follow_up.owed, past.days + roster, end, past.days.size + day)
      == days_had(follow_up.owed, roster, end - past.days.size, day)
  }

  if has_run(follow_up.run.duties, past.days, past.days.size, follow_up.run.days)
      and not follow_up.run.duties.has(roster[day])
      and roster.find_where(duty => not follow_up.run.duties.has(duty)) is some(end) {
    prove end <= day and ends_run(follow_up.run, past.days + roster, past.days.size + end)
  }
}

// Someone who ends one roster on a run of nights, say, does no other work in the next until they've
// had all of their rest in it.
pub proof fn owed_days_come_first(
  rules: [Rule],
  duty_count: Int,
  follow_up: FollowUp,
  past: [Duty],
  roster: [Duty],
  day: Int,
) {
  require rules.has(:follow_up(follow_up)) and permits(rules, duty_count, past, roster)
  require has_run(follow_up.run.duties, past, past.size, follow_up.run.days)
  require 0 <= day < roster.size and follow_up.held_back.has(roster[day])
  require any earlier in 0..day + 1 { not follow_up.run.duties.has(roster[earlier]) }
  claim roster[..day].count(duty => follow_up.owed.has(duty)) >= follow_up.days

  if roster.find_where(duty => not follow_up.run.duties.has(duty)) is some(end) {
    prove end <= day and ends_run(follow_up.run, past + roster, past.size + end)
  }
}

// Planning two rosters in turn allows nothing that planning them as one wouldn't.
pub proof fn nothing_is_lost_between_rosters(
  rules: [Rule],
  duty_count: Int,
  past: [Duty],
  first: [Duty],
  second: [Duty],
) {
  require permits(rules, duty_count, past, first)
    and permits(rules, duty_count, past + first, second)
  claim permits(rules, duty_count, past, first + second)
}

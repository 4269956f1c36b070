// What a counter's two numbers say about the days that it has counted.
part of counter

spec fn is_run_length(run: Run, days: [Duty], day: Int, length: Int) -> Bool {
  0 <= length <= run.days
    and has_run(run.duties, days, day, length)
    and (length == run.days or length == day or not run.duties.has(days[day - length - 1]))
}

// On the morning of `day`, `owed` is the most that's left to pay for a run that ended before
// `limit`.
spec fn is_debt(follow_up: FollowUp, days: [Duty], limit: Int, day: Int, owed: Int) -> Bool {
  0 <= owed <= follow_up.days
    and (every end in 0..limit {
      if ends_run(follow_up.run, days, end) {
        days_had(follow_up.owed, days, end, day) + owed >= follow_up.days
      }
    })
    and (owed == 0 or any end in 0..limit {
      ends_run(follow_up.run, days, end)
        and days_had(follow_up.owed, days, end, day) + owed == follow_up.days
    })
}

proof fn replay_counts_run(rule: Rule, days: [Duty], day: Int) {
  require 0 <= day <= days.size
  claim is_run_length(rule.run(), days, day, replay(rule, Counter {}, days, day).run)

  if day > 0 { replay_counts_run(rule, days, day - 1) }
}

proof fn due_is_debt(follow_up: FollowUp, counter: Counter, days: [Duty], day: Int) {
  require 0 <= day < days.size
  require is_run_length(follow_up.run, days, day, counter.run)
  require is_debt(follow_up, days, day, day, counter.owed)
  claim is_debt(follow_up, days, day + 1, day, due(follow_up, counter, days[day]))

  prove ends_run(follow_up.run, days, day)
    == (counter.run >= follow_up.run.days and not follow_up.run.duties.has(days[day]))
  prove days_had(follow_up.owed, days, day, day) == 0
}

proof fn one_more_day(duties: [Duty], days: [Duty], start: Int, day: Int) {
  require 0 <= start <= day < days.size
  claim days_had(duties, days, start, day + 1)
    == days_had(duties, days, start, day) + if duties.has(days[day]) { 1 } else { 0 }
}

proof fn replay_counts_debt(follow_up: FollowUp, days: [Duty], day: Int) {
  require 0 <= day <= days.size
  claim is_debt(
    follow_up,
    days,
    day,
    day,
    replay(:follow_up(follow_up), Counter {}, days, day).owed,
  )

  if day > 0 {
    replay_counts_debt(follow_up, days, day - 1)
    replay_counts_run(:follow_up(follow_up), days, day - 1)
    due_is_debt(follow_up, replay(:follow_up(follow_up), Counter {}, days, day - 1), days, day - 1)
    prove every end in 0..day {
      days_had(follow_up.owed, days, end, day)
        == days_had(follow_up.owed, days, end, day - 1)
          + if follow_up.owed.has(days[day - 1]) { 1 } else { 0 }
    } by {
      one_more_day(follow_up.owed, days, end, day - 1)
    }
  }
}

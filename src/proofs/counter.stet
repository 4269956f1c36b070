// What a counter's two numbers say about the days that it has counted.
part of counter

pub spec fn is_run_length(run: Run, days: [Duty], day: Int, length: Int) -> Bool {
  0 <= length <= run.days
    and has_run(run.duties, days, day, length)
    and (length == run.days or length == day or not run.duties.has(days[day - length - 1]))
}

// On the morning of `day`, `owed` is the most that's left to pay for a run that ended before
// `limit`.
pub spec fn is_debt(follow_up: FollowUp, days: [Duty], limit: Int, day: Int, owed: Int) -> Bool {
  0 <= owed <= follow_up.days
    and (every end in 0..limit {
      if ends_run(follow_up.run, days, end) {
        days_had(follow_up.owed, days, end, day) + owed >= follow_up.days
      }
    })
    and (owed == 0 or any end in 0..limit {
      ends_run(follow_up.run, days, end)
        and days_had(follow_up.owed, days, end, day) + owed == follow_up.days
    })
}

pub proof fn replay_counts_run(rule: Rule, days: [Duty], day: Int) {
  require 0 <= day <= days.size
  claim is_run_length(rule.run(), days, day, replay(rule, Counter {}, days, day).run)

  if day > 0 { replay_counts_run(rule, days, day - 1) }
}

pub proof fn replay_counts_debt(follow_up: FollowUp, days: [Duty], day: Int) {
  require 0 <= day <= days.size
  claim is_debt(
    follow_up,
    days,
    day,
    day,
    replay(:follow_up(follow_up), Counter {}, days, day).owed,
  )

  if day > 0 {
    replay_counts_debt(follow_up, days, day - 1)
    replay_counts_run(:follow_up(follow_up), days, day - 1)
  }
}

// Counters that are the same once they're simplified stay so, and allow the same duties.
pub proof fn alike_counters_stay_alike(rule: Rule, a: Counter, b: Counter, days: [Duty], day: Int) {
  require simplified(rule, a) == simplified(rule, b) and 0 <= day < days.size
  claim simplified(rule, replay(rule, a, days, day)) == simplified(rule, replay(rule, b, days, day))
  claim allows(rule, replay(rule, a, days, day), days[day])
    == allows(rule, replay(rule, b, days, day), days[day])

  if day > 0 { alike_counters_stay_alike(rule, a, b, days, day - 1) }
}

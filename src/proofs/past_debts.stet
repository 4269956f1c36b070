// Why one count can stand for the debts of all the runs that have ended.
part of carry_over

// The runs that ended before the roster ask for just what the counter says is owed.
proof fn earlier_runs_leave_the_counted_debt(
  follow_up: FollowUp,
  past: [Duty],
  roster: [Duty],
  day: Int,
) {
  require 0 <= day < roster.size
  claim (days_had(follow_up.owed, roster, 0, day)
      < counter.replay(:follow_up(follow_up), Counter {}, past, past.size).owed)
    == any end in 0..past.size {
      ends_run(follow_up.run, past + roster, end)
        and days_had(follow_up.owed, past + roster, end, past.size + day) < follow_up.days
    }

  counter.replay_counts_debt(follow_up, past, past.size)
}

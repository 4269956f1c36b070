// The kinds of rule that a coordinator can write.

// A duty's position in the list of duties.
pub type Duty = Size

// The duties that one part of a rule is about, such as "day or night".
pub type Duties = List<Duty>

pub const max_days = 1_000_000

pub type Days = Int where 1 <= it <= max_days

// So many days in a row, each with one of these duties.
pub data Run { duties: Duties, days: Days }

// Once a run that's at least as long as `run` has ended, `days` days of `owed` are due, and
// none of `held_back` may be taken until they've been had.
pub data FollowUp { run: Run, days: Days, owed: Duties, held_back: Duties }

pub type Rule = at_most(Run) | at_least(Run) | follow_up(FollowUp)

pub fn Rule.run(self) -> read Run {
  match self {
    :at_most(run) | :at_least(run) => run
    :follow_up(follow_up) => follow_up.run
  }
}

// What the rules mean. The proofs tie the counters, the table and the offers to these definitions,
// which look only at the days themselves.

// The `size` days just before day `end` all have one of these duties.
pub spec fn has_run(duties: [Duty], days: [Duty], end: Int, size: Int) -> Bool {
  0 <= end - size and end <= days.size and every day in end - size..end { duties.has(days[day]) }
}

// Day `end` is the first day after a run that's at least this long.
pub spec fn ends_run(run: Run, days: [Duty], end: Int) -> Bool {
  0 <= end < days.size
    and has_run(run.duties, days, end, run.days)
    and not run.duties.has(days[end])
}

// How many of the days from `start` up to `end` have one of these duties.
pub spec fn days_had(duties: [Duty], days: [Duty], start: Int, end: Int) -> Int {
  if 0 <= start <= end <= days.size { days[start..end].count(duty => duties.has(duty)) } else { 0 }
}

pub spec fn breaks(rule: Rule, days: [Duty], day: Int) -> Bool {
  0 <= day < days.size and match rule {
    :at_most(run) => has_run(run.duties, days, day + 1, run.days + 1)
    :at_least(run) => has_run(run.duties, days, day, 1)
      and not run.duties.has(days[day])
      and not has_run(run.duties, days, day, run.days)
    :follow_up(follow_up) => follow_up.held_back.has(days[day]) and any end in 0..day + 1 {
      ends_run(follow_up.run, days, end)
        and days_had(follow_up.owed, days, end, day) < follow_up.days
    }
  }
}

// The written rules accept this roster for someone who was fresh, and has then had `past`.
pub spec fn permits(rules: [Rule], duty_count: Int, past: [Duty], roster: [Duty]) -> Bool {
  every day in 0..roster.size {
    roster[day] < duty_count
      and every rule in rules { not breaks(rule, past + roster, past.size + day) }
  }
}

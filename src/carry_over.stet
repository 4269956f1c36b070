// What the days before a roster carry into it.
import ./counter { Count, Counter }
import ./rules { Duty, FollowUp, Rule, Run, breaks, days_had, ends_run, has_run, permits }

part proofs/carry_over

// The days just before a roster. Unless they begin with a fresh start, anything may have come
// first.
pub data Past { is_from_fresh: Bool, days: List<Duty> }

// Returns the highest counter that unlisted days could have left when the listed ones began.
fn Past.highest_start(self, rule: Rule) -> Counter {
  if @is_from_fresh { return Counter {} }
  owed = if rule is :follow_up(follow_up) { follow_up.days } else { 0 }
  Counter { run: rule.run().days, owed }
}

// Returns what the listed days carry into the roster, by default after a fresh start.
fn Past.carried(self, rule: Rule, start: Counter = Counter {}) -> Counter {
  counter.simplified(rule, counter.after(rule, @days, start))
}

// Whatever came before the listed days, the rule judges each day of any roster in the same way.
pub spec fn Past.is_enough_for(self, rule: Rule) -> Bool {
  @is_from_fresh or every earlier: List<Duty> {
    every roster: List<Duty> {
      every day in 0..roster.size {
        breaks(rule, earlier + @days + roster, earlier.size + @days.size + day)
          == breaks(rule, @days + roster, @days.size + day)
      }
    }
  }
}

// Returns true if the listed days go back far enough that no earlier day can matter to the rule.
// Counting keeps counters in order, so if the lowest and the highest start meet, all of them do.
pub fn Past.settles(self, rule: Rule) -> Bool {
  claim if result { @is_enough_for(rule) }

  highest = @highest_start(rule)
  if @carried(rule) != @carried(rule, highest) { return false }
  proof meeting_is_enough(self, rule, highest)
  true
}

// The rule judges each day of any roster in the same way after either list of days.
pub spec fn judges_alike(rule: Rule, first: [Duty], second: [Duty]) -> Bool {
  every roster: List<Duty> {
    every day in 0..roster.size {
      breaks(rule, first + roster, first.size + day)
        == breaks(rule, second + roster, second.size + day)
    }
  }
}

// Returns true if a fresh start, `kept` days ago, would carry just what all of the days do.
// Counting keeps counters in order, so if that's true of some days, it's true of more.
pub fn Past.can_cut_to(self, kept: Size, rule: Rule) -> Bool {
  claim if result { judges_alike(rule, @days, @days.last_items(kept)) }

  latest = @days.last_items(kept)
  if @carried(rule) != counter.simplified(rule, counter.after(rule, latest)) { return false }
  proof alike_counters_judge_alike(rule, @days, latest)
  true
}

// This one of the listed days broke the rule, whatever came before them.
pub spec fn shows_breach(rule: Rule, is_from_fresh: Bool, days: [Duty], day: Int) -> Bool {
  breaks(rule, days, day)
    and (is_from_fresh
      or every earlier: List<Duty> { breaks(rule, earlier + days, earlier.size + day) })
}

// Returns whether each of the listed days is shown to have broken the rule.
fn Past.breaches(self, rule: Rule) -> List<Bool> {
  claim result.size == @days.size
  claim every day, is_shown in result { is_shown == shows_breach(rule, @is_from_fresh, @days, day) }

  var lowest = Counter {}, highest = @highest_start(rule), shown = List<Bool>()
  for day, duty in @days {
    invariant lowest == counter.replay(rule, Counter {}, @days, day)
    invariant highest == counter.replay(rule, @highest_start(rule), @days, day)

    proof two_starts_show_breaches(self, rule, @highest_start(rule), day)
    shown.push(not counter.allows(rule, lowest, duty) and not counter.allows(rule, highest, duty))
    lowest = counter.step(rule, lowest, duty)
    highest = counter.step(rule, highest, duty)
  }

  shown
}

// Returns how many days before the roster the rule was last broken, where the listed days prove it.
pub fn Past.last_breach(self, rule: Rule) -> Size? {
  claim if result is some(days_ago) {
    shows_breach(rule, @is_from_fresh, @days, @days.size - days_ago)
  }

  day = try @breaches(rule).find_last_where(is_shown => is_shown)
  @days.size - day
}

// Returns whether a fresh start on each day would make a run look too short, where all of the
// listed days don't show that it was. No other kind of rule can be broken by leaving days out.
pub fn Past.false_starts(self, least: Run) -> List<Bool> {
  claim result.size == @days.size
  claim every start, is_false in result { is_false or @can_start_fresh(:at_least(least), start) }

  shown = @breaches(:at_least(least))
  var is_false = List.filled(@days.size, false), run_end = @days.size
  for day, duty in reverse @days {
    // `run_end` is the first day from here on that isn't part of the run.
    invariant day <= run_end <= @days.size
      and has_run(least.duties, @days, run_end, run_end - day)
      and (run_end == @days.size or not least.duties.has(@days[run_end]))
    invariant every start in day..@days.size {
      is_false[start] or @can_start_fresh(:at_least(least), start)
    }

    if not least.duties.has(duty) { run_end = day }
    is_false[day] = day < run_end < @days.size and run_end - day < least.days and not shown[run_end]
  }

  is_false
}

// A fresh start on this day would show no breach that all of the listed days don't.
pub spec fn Past.can_start_fresh(self, rule: Rule, start: Int) -> Bool {
  0 <= start <= @days.size and every day in 0..@days.size - start {
    if breaks(rule, @days[start..], day) { shows_breach(rule, @is_from_fresh, @days, start + day) }
  }
}

// These don't add up, since the count starts again when the current run ends.
pub data Debt { now: Count = 0, when_run_ends: Count = 0 }

// Returns the days that the rule is owed as the roster begins.
pub fn Past.debt(self, rule: Rule) -> Debt {
  // The two lemmas below tie `now` to what the rules demand.
  claim match rule {
    :at_most(_) => result == Debt {}
    :at_least(least) =>
      result.when_run_ends == 0 and (result.now == 0 or has_run(least.duties, @days, @days.size, 1))
    :follow_up(follow_up) => result.when_run_ends
      == if has_run(follow_up.run.duties, @days, @days.size, follow_up.run.days) {
        follow_up.days
      } else {
        0
      }
  }

  proof counter.replay_counts_run(rule, @days, @days.size)
  Counter { run, owed } = @carried(rule)
  match rule {
    :at_most(_) => Debt {}
    :at_least(least) => Debt { now: if run == 0 { 0 } else { least.days - run } }
    :follow_up(follow_up) if run >= follow_up.run.days => Debt {
      now: owed,
      when_run_ends: follow_up.days,
    }
    :follow_up(_) => Debt { now: owed }
  }
}

// Returns what a rule of several parts is owed. The same days pay both directions of a "between"
// line, so their debts don't add up.
pub fn Past.largest_debt(self, parts: [Rule]) -> Debt {
  claim every part in parts {
    @debt(part).now <= result.now and @debt(part).when_run_ends <= result.when_run_ends
  }

  claim result.now == 0 or any part in parts { @debt(part).now == result.now }
  claim result.when_run_ends == 0
    or any part in parts { @debt(part).when_run_ends == result.when_run_ends }

  var largest = Debt {}
  for part in parts {
    debt = @debt(part)
    largest.now = max(largest.now, debt.now)
    largest.when_run_ends = max(largest.when_run_ends, debt.when_run_ends)
  }

  largest
}

// A run that's under way may end once it has had the days that are shown as owed, and no sooner.
pub proof fn short_run_needs_its_debt(least: Run, past: Past, roster: [Duty], day: Int) {
  require 0 <= day < roster.size and not least.duties.has(roster[day])
  require has_run(least.duties, past.days + roster, past.days.size + day, day + 1)
  claim breaks(:at_least(least), past.days + roster, past.days.size + day)
    == (day < past.debt(:at_least(least)).now)

  counter.replay_counts_run(:at_least(least), past.days, past.days.size)
}

// A duty is held back until the days that are shown as owed at the start have been had. After that,
// only a run that ends within the roster can hold it back.
pub proof fn follow_up_needs_its_debt(follow_up: FollowUp, past: Past, roster: [Duty], day: Int) {
  require 0 <= day < roster.size and follow_up.held_back.has(roster[day])
  claim breaks(:follow_up(follow_up), past.days + roster, past.days.size + day)
    == (days_had(follow_up.owed, roster, 0, day) < past.debt(:follow_up(follow_up)).now
      or any end in 0..day + 1 {
        ends_run(follow_up.run, past.days + roster, past.days.size + end)
          and days_had(follow_up.owed, roster, end, day) < follow_up.days
      })

  earlier_runs_leave_the_counted_debt(follow_up, past.days, roster, day)
  prove every end in past.days.size..past.days.size + day + 1 {
    days_had(follow_up.owed, past.days + roster, end, past.days.size + day)
      == days_had(follow_up.owed, roster, end - past.days.size, day)
  }

  if has_run(follow_up.run.duties, past.days, past.days.size, follow_up.run.days)
      and not follow_up.run.duties.has(roster[day])
      and roster.find_where(duty => not follow_up.run.duties.has(duty)) is some(end) {
    prove end <= day and ends_run(follow_up.run, past.days + roster, past.days.size + end)
  }
}

// Someone who ends one roster on a run of nights, say, does no other work in the next until they've
// had all of their rest in it.
pub proof fn owed_days_come_first(
  rules: [Rule],
  duty_count: Int,
  follow_up: FollowUp,
  past: [Duty],
  roster: [Duty],
  day: Int,
) {
  require rules.has(:follow_up(follow_up)) and permits(rules, duty_count, past, roster)
  require has_run(follow_up.run.duties, past, past.size, follow_up.run.days)
  require 0 <= day < roster.size and follow_up.held_back.has(roster[day])
  require any earlier in 0..day + 1 { not follow_up.run.duties.has(roster[earlier]) }
  claim roster[..day].count(duty => follow_up.owed.has(duty)) >= follow_up.days

  if roster.find_where(duty => not follow_up.run.duties.has(duty)) is some(end) {
    prove end <= day and ends_run(follow_up.run, past + roster, past.size + end)
  }
}

// Planning two rosters in turn allows nothing that planning them as one wouldn't.
pub proof fn nothing_is_lost_between_rosters(
  rules: [Rule],
  duty_count: Int,
  past: [Duty],
  first: [Duty],
  second: [Duty],
) {
  require permits(rules, duty_count, past, first)
    and permits(rules, duty_count, past + first, second)
  claim permits(rules, duty_count, past, first + second)
}

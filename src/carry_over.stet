// What the days before a roster carry into it.
import ./counter { Counter }
import ./rules { Days, Duty, Rule }

// The days just before a roster. Unless they begin with a fresh start, anything may have come
// first.
pub data Past { is_from_fresh: Bool, days: List<Duty> }

// Returns the highest counter that unlisted days could have left when the listed ones began.
fn Past.highest_start(self, rule: Rule) -> Counter {
  if @is_from_fresh { return Counter {} }
  owed = if rule is :follow_up(follow_up) { follow_up.days } else { 0 }
  Counter { run: rule.run().days, owed }
}

// Returns true if the listed days go back far enough that no earlier day can matter to the rule.
// Counting keeps counters in order, so if the lowest and the highest start meet, all of them do.
pub fn Past.settles(self, rule: Rule) -> Bool {
  counter.after(rule, @days) == counter.after(rule, @days, @highest_start(rule))
}

// Returns how many days before the roster the rule was last broken, where the listed days prove it.
pub fn Past.last_breach(self, rule: Rule) -> Size? {
  var lowest = Counter {}, highest = @highest_start(rule), days_ago: Size? = none
  for index, duty in @days {
    if not counter.allows(rule, lowest, duty) and not counter.allows(rule, highest, duty) {
      days_ago = @days.size - index
    }

    lowest = counter.step(rule, lowest, duty)
    highest = counter.step(rule, highest, duty)
  }

  days_ago
}

pub type Debt = now(Days) | when_run_ends(Days)

// Returns the days that the rule is owed as the roster begins.
pub fn Past.debt(self, rule: Rule) -> Debt? {
  Counter { run, owed } = counter.after(rule, @days)
  match rule {
    :at_least(least) if 0 < run < least.days => :now(least.days - run)
    :follow_up(follow_up) if run >= follow_up.run.days => :when_run_ends(follow_up.days)
    :follow_up(_) if owed > 0 => :now(owed)
    :at_most(_) | :at_least(_) | :follow_up(_) => none
  }
}

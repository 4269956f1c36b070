// The days before a roster, and whether they go back far enough to show what they carry into it.
// The parts find their breaches, their debts, and where they may be cut.
import ./counter { Count, Counter }
import ./rules { Duty, FollowUp, Rule, Run, breaks, days_had, ends_run, has_run, permits }

part past_breaches, past_cuts, past_debts
part proofs/carry_over, proofs/past_breaches, proofs/past_cuts, proofs/past_debts

// The days just before a roster. Unless they begin with a fresh start, anything may have come
// first.
pub data Past { is_from_fresh: Bool, days: List<Duty> }

// Returns the highest counter that unlisted days could have left when the listed ones began.
fn Past.highest_start(self, rule: Rule) -> Counter {
  if @is_from_fresh { Counter {} } else { counter.highest(rule) }
}

// Returns what the listed days carry into the roster, by default after a fresh start.
fn Past.carried(self, rule: Rule, start: Counter = Counter {}) -> Counter {
  counter.simplified(rule, counter.after(rule, @days, start))
}

// Whatever came before the listed days, the rule judges each day of any roster in the same way.
pub spec fn Past.is_enough_for(self, rule: Rule) -> Bool {
  @is_from_fresh or every earlier: List<Duty> {
    every roster: List<Duty> {
      every day in 0..roster.size {
        breaks(rule, earlier + @days + roster, earlier.size + @days.size + day)
          == breaks(rule, @days + roster, @days.size + day)
      }
    }
  }
}

// Returns true if the listed days go back far enough that no earlier day can matter to the rule.
// Counting keeps counters in order, so if the lowest and the highest start meet, all of them do.
pub fn Past.settles(self, rule: Rule) -> Bool {
  claim if result { @is_enough_for(rule) }

  highest = @highest_start(rule)
  if @carried(rule) != @carried(rule, highest) { return false }
  proof meeting_is_enough(self, rule, highest)
  true
}

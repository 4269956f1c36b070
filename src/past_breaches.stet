// Which of the listed days are shown to have broken a rule.
part of carry_over

// This one of the listed days broke the rule, whatever came before them.
pub spec fn Past.shows_breach(self, rule: Rule, day: Int) -> Bool {
  breaks(rule, @days, day)
    and (@is_from_fresh
      or every earlier: List<Duty> { breaks(rule, earlier + @days, earlier.size + day) })
}

// Returns whether each of the listed days is shown to have broken the rule.
fn Past.breaches(self, rule: Rule) -> List<Bool> {
  claim result.size == @days.size
  claim every day, is_shown in result { is_shown == @shows_breach(rule, day) }

  var lowest = Counter {}, highest = @highest_start(rule), shown = List<Bool>()
  for day, duty in @days {
    invariant lowest == counter.replay(rule, Counter {}, @days, day)
    invariant highest == counter.replay(rule, @highest_start(rule), @days, day)

    proof two_starts_show_breaches(self, rule, @highest_start(rule), day)
    shown.push(not counter.allows(rule, lowest, duty) and not counter.allows(rule, highest, duty))
    lowest = counter.step(rule, lowest, duty)
    highest = counter.step(rule, highest, duty)
  }

  shown
}

// Returns how many days before the roster the rule was last broken, where the listed days prove it.
pub fn Past.last_breach(self, rule: Rule) -> Size? {
  claim if result is some(days_ago) { @shows_breach(rule, @days.size - days_ago) }

  day = try @breaches(rule).find_last_where(is_shown => is_shown)
  @days.size - day
}

// Why one pass over the rules is enough to find the blame: dropping a rule only allows more
// rosters, so a rule that was needed stays needed.
part of blame

// Without any one of the rules from `first` on, the days could be filled.
spec fn are_needed(
  written: [WrittenRule],
  first: Int,
  duty_count: Int,
  member: Member,
  days: Int,
) -> Bool {
  0 <= first and every index in first..written.size {
    can_fill(parts_of(written.without(index)), duty_count, member, days)
  }
}

proof fn fewer_rules_allow_more(
  more: [WrittenRule],
  fewer: [WrittenRule],
  duty_count: Int,
  member: Member,
  days: Int,
) {
  require every rule in fewer { more.has(rule) }
  claim if can_fill(parts_of(more), duty_count, member, days) {
    can_fill(parts_of(fewer), duty_count, member, days)
  }

  prove every part in parts_of(fewer) { parts_of(more).has(part) }
}

proof fn others_stay_needed(
  written: [WrittenRule],
  dropped: Int,
  duty_count: Int,
  member: Member,
  days: Int,
) {
  require 0 <= dropped < written.size and are_needed(written, dropped + 1, duty_count, member, days)
  claim are_needed(written.without(dropped), dropped, duty_count, member, days)

  others = written.without(dropped)
  prove every index in dropped..others.size {
    can_fill(parts_of(others.without(index)), duty_count, member, days)
  } by {
    fewer_rules_allow_more(
      written.without(index + 1),
      others.without(index),
      duty_count,
      member,
      days,
    )
  }
}

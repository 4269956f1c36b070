// Why one pass over the rules is enough to find the blame: dropping a rule only allows more
// rosters, so a rule that was needed stays needed.
part of planner

// Without any one of the rules from `first` on, the days could be filled.
spec fn are_needed(
  written: [WrittenRule],
  first: Int,
  duty_count: Int,
  member: Member,
  days: Int,
) -> Bool {
  0 <= first and every index in first..written.size {
    can_fill(parts_of(written.without(index)), duty_count, member, days)
  }
}

proof fn fewer_rules_allow_more(
  more: [WrittenRule],
  fewer: [WrittenRule],
  duty_count: Int,
  member: Member,
  days: Int,
) {
  require every rule in fewer { more.has(rule) }
  claim if can_fill(parts_of(more), duty_count, member, days) {
    can_fill(parts_of(fewer), duty_count, member, days)
  }

  prove every part in parts_of(fewer) { parts_of(more).has(part) }
}

proof fn others_stay_needed(
  written: [WrittenRule],
  dropped: Int,
  duty_count: Int,
  member: Member,
  days: Int,
) {
  require 0 <= dropped < written.size and are_needed(written, dropped + 1, duty_count, member, days)
  claim are_needed(written.without(dropped), dropped, duty_count, member, days)

  others = written.without(dropped)
  prove every index in dropped..others.size {
    can_fill(parts_of(others.without(index)), duty_count, member, days)
  } by {
    fewer_rules_allow_more(
      written.without(index + 1),
      others.without(index),
      duty_count,
      member,
      days,
    )
  }
}

// A roster ends in an endless state of an exact table just if the rules let it go on for ever.
proof fn escapes_are_exact(
  rules: [Rule],
  duty_count: Int,
  member: Member,
  lookup: Table,
  start: State,
  roster: [Duty],
) {
  require every any_roster: AnyRoster {
    lookup.accepts(start, any_roster.days)
      == permits(rules, duty_count, member.past.days, any_roster.days)
  }

  claim dead_ends.escapes(lookup, start, member.slots, roster)
    == has_no_dead_end(rules, duty_count, member, roster)

  end = lookup.walk(start, roster, roster.size) else return
  prove every later: AnyRoster {
    lookup.accepts(end, later.days)
      == permits(rules, duty_count, member.past.days, roster + later.days)
  } by {
    whole = AnyRoster { days: roster + later.days }
    walk_joined(lookup, start, roster, later.days, later.days.size)
    prove lookup.accepts(start, whole.days) == lookup.accepts(end, later.days)
  }
}

proof fn right_table_is_chosen(
  rules: [Rule],
  duty_count: Int,
  member: Member,
  planned: Plan,
  index: Size,
) {
  require index + 1 < planned.lookup.starts.size and index < planned.dead_ends.size
  require planned.lookup.is_closed() and dead_ends.is_pruning(planned.lookup, planned.pruning)
  require every roster: AnyRoster {
    planned.lookup.accepts(planned.start_of(index), roster.days)
      == permits(rules, duty_count, member.past.days, roster.days)
  }

  require (planned.dead_ends[index] is :by_day(_))
    == any roster: List<Duty> { has_no_dead_end(rules, duty_count, member, roster) }
  claim is_table_for(rules, duty_count, member, planned.table_for(index), planned.start_of(index))

  lookup = planned.lookup
  start = planned.start_of(index)

  prove every roster: List<Duty> {
    dead_ends.escapes(lookup, start, member.slots, roster)
      == has_no_dead_end(rules, duty_count, member, roster)
  } by {
    escapes_are_exact(rules, duty_count, member, lookup, start, roster)
  }

  dead_ends.pruning_leaves_the_escapes(lookup, planned.pruning, start, member.slots)
}

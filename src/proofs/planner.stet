// Why the dead ends of a table are those of the rules, and why the table that a member is filled
// from leads to one only if they can't avoid it.
part of planner

// A roster ends in an endless state of an exact table just if the rules let it go on for ever.
proof fn escapes_are_exact(
  rules: [Rule],
  duty_count: Int,
  member: Member,
  lookup: Table,
  start: State,
  roster: [Duty],
) {
  require is_start_after(rules, duty_count, member.past.days, lookup, start)
  claim dead_ends.escapes(lookup, start, member.slots, roster)
    == has_no_dead_end(rules, duty_count, member, roster)

  end = lookup.walk(start, roster, roster.size) else return
  prove every later: AnyRoster {
    lookup.accepts(end, later.days)
      == permits(rules, duty_count, member.past.days, roster + later.days)
  } by {
    // The table is only known to be exact from the start, so the days are taken as one roster.
    whole = AnyRoster { days: roster + later.days }
    walk_joined(lookup, start, roster, later.days, later.days.size)
    prove lookup.accepts(start, whole.days) == lookup.accepts(end, later.days)
  }
}

proof fn right_table_is_chosen(
  rules: [Rule],
  duty_count: Int,
  member: Member,
  planned: Plan,
  index: Size,
) {
  require index < planned.compiled.member_starts.size and index < planned.dead_ends.size
  require planned.compiled.lookup.is_closed()
    and dead_ends.is_pruning(planned.compiled.lookup, planned.pruning)
  require is_start_after(
    rules,
    duty_count,
    member.past.days,
    planned.compiled.lookup,
    planned.start_of(index),
  )

  require (planned.dead_ends[index] is :by_day(_))
    == any roster: List<Duty> { has_no_dead_end(rules, duty_count, member, roster) }
  claim is_table_for(rules, duty_count, member, planned.table_for(index), planned.start_of(index))

  lookup = planned.compiled.lookup
  start = planned.start_of(index)

  prove every roster: List<Duty> {
    dead_ends.escapes(lookup, start, member.slots, roster)
      == has_no_dead_end(rules, duty_count, member, roster)
  } by {
    escapes_are_exact(rules, duty_count, member, lookup, start, roster)
  }

  dead_ends.pruning_leaves_the_escapes(lookup, planned.pruning, start, member.slots)
}

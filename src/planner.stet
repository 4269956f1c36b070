// Plans a whole crew from one table.
import ./completion { Outcome }
import ./crew_table { CrewTable, is_start_after }
import ./dead_ends { DeadEnds }
import ./lookup { AnyRoster, Horizon, State, Table, walk_joined }
import ./roster { Member }
import ./rules { Duty, Rule, permits }

part proofs/planner

pub data Plan {
  compiled: CrewTable,
  pruning: Table?,            // That table without its steps into a dead end, if it has any.
  outcomes: List<Outcome>,    // One for each member.
  dead_ends: List<DeadEnds>,  // One for each member.
}

pub fn Plan.is_anyone_stuck(self) -> Bool { @outcomes.any(outcome => outcome is :stuck(_)) }

// Returns the table to fill a member's roster from, which has no dead ends if they can avoid them.
pub fn Plan.table_for(self, member: Size) -> read Table {
  if @pruning is some(safe) and @dead_ends[member] is :by_day(_) { safe } else { @compiled.lookup }
}

pub fn Plan.start_of(self, member: Size) -> State { @compiled.member_starts[member] }

// The roster keeps to what was written for the member, and to the rules after the member's past.
pub spec fn completes(rules: [Rule], duty_count: Int, member: Member, roster: [Duty]) -> Bool {
  completion.fits(member.slots, roster) and permits(rules, duty_count, member.past.days, roster)
}

// The member's first `days` days can be filled as they were written, within the rules.
pub spec fn can_fill(rules: [Rule], duty_count: Int, member: Member, days: Int) -> Bool {
  0 <= days <= member.slots.size and any roster: List<Duty> {
    completion.fits(member.slots[..days], roster)
      and permits(rules, duty_count, member.past.days, roster)
  }
}

pub spec fn first_fails_on(rules: [Rule], duty_count: Int, member: Member, day: Int) -> Bool {
  day < member.slots.size
    and can_fill(rules, duty_count, member, day)
    and not can_fill(rules, duty_count, member, day + 1)
}

// There are offers just if the roster can be completed, and a duty is offered for a day just if the
// roster can be completed with it. Otherwise the day that's named is the first that fails.
pub spec fn is_right(rules: [Rule], duty_count: Int, member: Member, outcome: Outcome) -> Bool {
  match outcome {
    :stuck(day) => first_fails_on(rules, duty_count, member, day)
      and every roster: List<Duty> { not completes(rules, duty_count, member, roster) }
    :offers(offers) => (any roster: List<Duty> { completes(rules, duty_count, member, roster) })
      and offers.size == member.slots.size
      and every day in 0..offers.size {
        every duty: Duty {
          offers[day].has(duty) == any roster: List<Duty> {
            completes(rules, duty_count, member, roster) and roster[day] == duty
          }
        }
      }
  }
}

// After the roster, the rules allow a way to fill at least this many more days.
pub spec fn can_go_on(
  rules: [Rule],
  duty_count: Int,
  past: [Duty],
  roster: [Duty],
  days: Int,
) -> Bool {
  any later: AnyRoster {
    later.days.size >= days and permits(rules, duty_count, past, roster + later.days)
  }
}

// The roster is a completion that can be carried on for ever within the rules.
pub spec fn has_no_dead_end(
  rules: [Rule],
  duty_count: Int,
  member: Member,
  roster: [Duty],
) -> Bool {
  completes(rules, duty_count, member, roster) and every horizon: Horizon {
    can_go_on(rules, duty_count, member.past.days, roster, horizon.days)
  }
}

// The roster is a completion, and leads to a dead end only if every completion does.
pub spec fn may_be_given(rules: [Rule], duty_count: Int, member: Member, roster: [Duty]) -> Bool {
  has_no_dead_end(rules, duty_count, member, roster)
    or (completes(rules, duty_count, member, roster)
      and every other: List<Duty> { not has_no_dead_end(rules, duty_count, member, other) })
}

// From this start, the table's ways to fill the member's slots are just those that may be given.
pub spec fn is_table_for(
  rules: [Rule],
  duty_count: Int,
  member: Member,
  lookup: Table,
  start: State,
) -> Bool {
  lookup.is_closed() and start < lookup.rows.size and every roster: List<Duty> {
    completion.solves(lookup, start, member.slots, roster)
      == may_be_given(rules, duty_count, member, roster)
  }
}

// "Every way" is told just if no completion can be carried on for ever. Otherwise a duty is named
// for a day just if it's offered there, and no completion with it can.
pub spec fn tells_dead_ends(
  rules: [Rule],
  duty_count: Int,
  member: Member,
  outcome: Outcome,
  told: DeadEnds,
) -> Bool {
  match told {
    :every_way => every roster: List<Duty> {
      not has_no_dead_end(rules, duty_count, member, roster)
    }
    :by_day(named) => (any roster: List<Duty> {
      has_no_dead_end(rules, duty_count, member, roster)
    })
      and outcome is :offers(offers)
      and named.size == offers.size
      and every day in 0..offers.size {
        every duty: Duty {
          named[day].has(duty)
            == (offers[day].has(duty) and not any roster: List<Duty> {
              has_no_dead_end(rules, duty_count, member, roster) and roster[day] == duty
            })
        }
      }
  }
}

pub fn plan(rules: [Rule], duty_count: Size, crew: [Member]) -> Plan {
  claim result.outcomes.size == crew.size and result.dead_ends.size == crew.size
  claim every index, member in crew { is_right(rules, duty_count, member, result.outcomes[index]) }
  claim every index, member in crew {
    tells_dead_ends(rules, duty_count, member, result.outcomes[index], result.dead_ends[index])
  }

  claim result.compiled.member_starts.size == crew.size and every index, member in crew {
    is_table_for(rules, duty_count, member, result.table_for(index), result.start_of(index))
  }

  compiled = CrewTable(rules, duty_count, crew)
  lookup = compiled.lookup
  pruning = dead_ends.pruned(lookup)
  var outcomes = List<Outcome>(), told = List<DeadEnds>()
  for index, member in crew {
    invariant outcomes.size == index
      and every done in 0..index { is_right(rules, duty_count, crew[done], outcomes[done]) }
    invariant told.size == index and every done in 0..index {
      tells_dead_ends(rules, duty_count, crew[done], outcomes[done], told[done])
    }

    start = compiled.member_starts[index]
    prove every roster: List<Duty> {
      completion.solves(lookup, start, member.slots, roster)
        == completes(rules, duty_count, member, roster)
    }

    prove every roster: List<Duty> {
      dead_ends.escapes(lookup, start, member.slots, roster)
        == has_no_dead_end(rules, duty_count, member, roster)
    } by {
      escapes_are_exact(rules, duty_count, member, lookup, start, roster)
    }

    outcomes.push(completion.complete(lookup, start, member.slots))
    told.push(dead_ends.find(lookup, pruning, start, member.slots, outcomes[index]))
  }

  planned = Plan { compiled, pruning, outcomes, dead_ends: told }
  prove every index, member in crew {
    is_table_for(rules, duty_count, member, planned.table_for(index), planned.start_of(index))
  } by {
    right_table_is_chosen(rules, duty_count, member, planned, index)
  }

  planned
}

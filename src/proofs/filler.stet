// Why the roster that's worth most is the best one. Its worth counts the places that it fills and
// its preferred days, and there are never enough of those days to make up for one place.
part of filler

spec fn is_for(manning: Manning, needs: [Need], crew: List<Member>) -> Bool {
  manning.needs == needs
    and manning.day_count == longest(crew)
    and manning.rosters.size == crew.size
}

spec fn is_usable(lookup: Table, start: State, slots: [Duties], duty_count: Int) -> Bool {
  lookup.is_closed() and start < lookup.rows.size and every roster: List<Duty> {
    if solves(lookup, start, slots, roster) {
      every day in 0..roster.size { roster[day] < duty_count }
    }
  }
}

// The member has the best of the table's ways to fill the slots, or no days if there's no way.
spec fn has_best(
  lookup: Table,
  start: State,
  slots: [Duties],
  needs: [Need],
  day_count: Int,
  preferred: Duties,
  rosters: [List<Duty>],
  member: Int,
) -> Bool {
  if member < 0 or member >= rosters.size { return false }
  if not is_solvable(lookup, start, slots) { return rosters[member].is_empty() }
  solves(lookup, start, slots, rosters[member]) and every other: List<Duty> {
    if solves(lookup, start, slots, other) {
      is_as_good(needs, day_count, preferred, rosters, member, other)
    }
  }
}

spec fn is_worth_of(openings: [List<Int>], preferred: Duties, worth: [List<Int>]) -> Bool {
  worth.size == openings.size and every day in 0..worth.size {
    worth[day].size == openings[day].size and every duty in 0..worth[day].size {
      worth[day][duty] == (openings.size + 1) * openings[day][duty] + Int(preferred.has(duty))
    }
  }
}

// What's known on a member's turn, once their days have been taken out.
spec data Turn {
  manning: Manning,
  member: Int,
  duty_count: Size,
  preferred: Duties,
  openings: List<List<Int>>,
  worth: Worth,
}

spec fn Turn.is_ready(self) -> Bool {
  0 <= @member < @manning.rosters.size
    and @manning.rosters[@member].is_empty()
    and are_openings(@manning.needs, @manning.day_count, @manning.rosters, @duty_count, @openings)
    and is_worth_of(@openings, @preferred, @worth)
}

spec fn Turn.can_weigh(self, roster: [Duty]) -> Bool {
  roster.size <= @manning.day_count and every day in 0..roster.size { roster[day] < @duty_count }
}

spec fn Turn.short_from(self, rosters: [List<Duty>], first: Int) -> Int {
  range_list(first, @manning.day_count)
    .sum(day => places_short_on(@manning.needs, @manning.day_count, rosters, day))
}

// How many places the roster fills, from day `first` on.
spec fn Turn.filled_from(self, roster: List<Duty>, first: Int) -> Int {
  @short_from(@manning.rosters, first)
    - @short_from(@manning.rosters.with_item_at(@member, roster), first)
}

proof fn worth_counts_both(turn: Turn, roster: List<Duty>, day: Int) {
  require turn.is_ready() and turn.can_weigh(roster) and 0 <= day <= turn.manning.day_count
  claim worth_from(turn.worth, roster, day)
    == (turn.manning.day_count + 1) * turn.filled_from(roster, day)
      + roster[min(day, roster.size)..].count(duty => turn.preferred.has(duty))
  decreases turn.manning.day_count - day

  manning = turn.manning
  if day == manning.day_count { return }
  worth_counts_both(turn, roster, day + 1)
  filling_takes_the_openings(
    manning.needs, manning.day_count, manning.rosters, turn.member, roster, day,
  )
  prove turn.filled_from(roster, day)
    == turn.filled_from(roster, day + 1)
      + if day < roster.size { turn.openings[day][roster[day]] } else { 0 }
}

proof fn more_worth_is_better(turn: Turn, best: List<Duty>, other: List<Duty>) {
  require turn.is_ready() and turn.can_weigh(best) and turn.can_weigh(other)
  require is_no_worse(turn.worth, best, other)
  claim is_as_good(
    turn.manning.needs,
    turn.manning.day_count,
    turn.preferred,
    turn.manning.rosters.with_item_at(turn.member, best),
    turn.member,
    other,
  )

  worth_counts_both(turn, best, 0)
  worth_counts_both(turn, other, 0)
}

proof fn most_worth_is_best(
  lookup: Table,
  start: State,
  slots: [Duties],
  turn: Turn,
  best: List<Duty>,
) {
  require turn.is_ready() and is_usable(lookup, start, slots, turn.duty_count)
  require slots.size <= turn.manning.day_count
  require if is_solvable(lookup, start, slots) {
    solves(lookup, start, slots, best) and every other: List<Duty> {
      if solves(lookup, start, slots, other) { is_no_worse(turn.worth, best, other) }
    }
  } else {
    best.is_empty()
  }

  claim has_best(
    lookup,
    start,
    slots,
    turn.manning.needs,
    turn.manning.day_count,
    turn.preferred,
    turn.manning.rosters.with_item_at(turn.member, best),
    turn.member,
  )

  rosters = turn.manning.rosters.with_item_at(turn.member, best)
  prove every other: List<Duty> {
    if solves(lookup, start, slots, other) {
      is_as_good(
        turn.manning.needs, turn.manning.day_count, turn.preferred, rosters, turn.member, other,
      )
    }
  } by {
    more_worth_is_better(turn, best, other)
  }
}

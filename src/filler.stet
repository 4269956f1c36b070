// Fills a whole crew's rosters to the manning that's needed, one person at a time.
import ./completion { Worth, best_solution, is_solvable, solves }
import ./lookup { State, Table }
import ./manning { Manning, Need, Shortage, tells_shortages }
import ./planner { Plan, is_right, may_be_given, tells_dead_ends }
import ./roster { Member, longest }
import ./rules { Duties, Duty, Rule }

pub data Draft {
  plan: Plan,                       // It says who can't be completed, or can't avoid a dead end.
  rosters: List<List<Duty>>,        // One for each member, with no days if they can't be completed.
  shortages: List<List<Shortage>>,  // One list for each need.
}

pub fn Draft.is_short(self) -> Bool { @shortages.any(of_need => not of_need.is_empty()) }

pub fn fill(
  rules: [Rule],
  duty_count: Size,
  crew: [Member],
  needs: [Need],
  preferred: Duties,
) -> Draft {
  claim result.rosters.size == crew.size and result.shortages.size == needs.size
  claim result.plan.outcomes.size == crew.size and result.plan.dead_ends.size == crew.size
  claim every index, member in crew {
    outcome = result.plan.outcomes[index]
    is_right(rules, duty_count, member, outcome)
      and tells_dead_ends(rules, duty_count, member, outcome, result.plan.dead_ends[index])
  }

  // A filled roster keeps what was written and obeys the rules. It leads to a dead end only if
  // every completion does.
  claim every index, member in crew {
    if result.plan.outcomes[index] is :stuck(_) {
      result.rosters[index].is_empty()
    } else {
      may_be_given(rules, duty_count, member, result.rosters[index])
    }
  }

  // Every shortage is told, and no false one.
  claim every index, need in needs {
    tells_shortages(need, longest(crew), result.rosters, result.shortages[index])
  }

  plan = planner.plan(rules, duty_count, crew)
  manning = settle(plan, duty_count, crew, needs, preferred)
  Draft { plan, rosters: manning.rosters, shortages: manning.shortages() }
}

// Goes round the crew until a whole round changes nothing. That ends, since each change after the
// first round leaves fewer places short, or else leaves as many and is better for that member by a
// test that doesn't depend on the others.
fn settle(
  plan: Plan,
  duty_count: Size,
  crew: [Member],
  needs: [Need],
  preferred: Duties,
) -> Manning {
  proved require plan.lookup.starts.size == crew.size + 1 and plan.dead_ends.size == crew.size
  proved require every index in 0..crew.size {
    plan.table_for(index).is_closed() and plan.start_of(index) < plan.table_for(index).rows.size
  }

  claim result.needs == needs
    and result.day_count == longest(crew)
    and result.rosters.size == crew.size
  claim every index, member in crew {
    is_placed(plan.table_for(index), plan.start_of(index), member.slots, result.rosters[index])
  }

  var manning = Manning(needs, longest(crew), crew.size)
  loop {
    invariant manning.needs == needs
      and manning.day_count == longest(crew)
      and manning.rosters.size == crew.size

    var is_settled = true
    for index, member in crew {
      invariant manning.needs == needs
        and manning.day_count == longest(crew)
        and manning.rosters.size == crew.size
      invariant every done in 0..index {
        is_placed(
          plan.table_for(done),
          plan.start_of(done),
          crew[done].slots,
          manning.rosters[done],
        )
      }

      before = manning.assign(index, [])
      worth = worth_of(manning.openings(duty_count), preferred)
      best = best_solution(plan.table_for(index), plan.start_of(index), member.slots, worth) else []
      if best != before { is_settled = false }
      _ = manning.assign(index, best)
    }

    if is_settled { return manning }
  }
}

spec fn is_placed(lookup: Table, start: State, slots: [Duties], roster: [Duty]) -> Bool {
  if is_solvable(lookup, start, slots) {
    solves(lookup, start, slots, roster)
  } else {
    roster.is_empty()
  }
}

// A preferred duty is worth 1, and filling a place is worth more than a whole roster of those.
fn worth_of(openings: [List<Int>], preferred: Duties) -> Worth {
  place_worth = openings.size + 1
  openings.map(places => {
    List.filled_by(places.size, duty => place_worth * places[duty] + Int(preferred.has(duty)))
  })
}

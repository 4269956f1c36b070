// Fills a whole crew's rosters to the manning that's needed, one person at a time.
import ./completion {
  Worth, best_solution, comes_first, is_no_worse, is_solvable, solves, worth_from,
}
import ./lookup { State, Table }
import ./manning {
  Manning, Need, Shortage, are_openings, filling_takes_the_openings, places_short, places_short_on,
  tells_shortages,
}
import ./planner { Plan, is_right, may_be_given, tells_dead_ends }
import ./roster { Member, longest }
import ./rules { Duties, Duty, Rule }

part proofs/filler

pub data Draft {
  plan: Plan,                       // It says who can't be completed, or can't avoid a dead end.
  rosters: List<List<Duty>>,        // One for each member, with no days if they can't be completed.
  shortages: List<List<Shortage>>,  // One list for each need.
}

pub fn Draft.is_short(self) -> Bool { @shortages.any(of_need => not of_need.is_empty()) }

// With everyone else as they are, the member's roster beats `other` or is the same. It leaves fewer
// places short, or else has more preferred days, or else has the earlier duty where they first
// differ.
pub spec fn is_as_good(
  needs: [Need],
  day_count: Int,
  preferred: Duties,
  rosters: [List<Duty>],
  member: Int,
  other: List<Duty>,
) -> Bool {
  if member < 0 or member >= rosters.size { return false }
  roster = rosters[member]
  short = places_short(needs, day_count, rosters)
  other_short = places_short(needs, day_count, rosters.with_item_at(member, other))
  if short != other_short { return short < other_short }
  liked = roster.count(duty => preferred.has(duty))
  other_liked = other.count(duty => preferred.has(duty))
  if liked != other_liked { return liked > other_liked }
  comes_first(roster, other)
}

pub fn fill(
  rules: [Rule],
  duty_count: Size,
  crew: [Member],
  needs: [Need],
  preferred: Duties,
) -> Draft {
  claim result.rosters.size == crew.size and result.shortages.size == needs.size
  claim result.plan.outcomes.size == crew.size and result.plan.dead_ends.size == crew.size
  claim every index, member in crew {
    outcome = result.plan.outcomes[index]
    is_right(rules, duty_count, member, outcome)
      and tells_dead_ends(rules, duty_count, member, outcome, result.plan.dead_ends[index])
  }

  // A filled roster keeps what was written and obeys the rules. It leads to a dead end only if
  // every completion does.
  claim every index, member in crew {
    if result.plan.outcomes[index] is :stuck(_) {
      result.rosters[index].is_empty()
    } else {
      may_be_given(rules, duty_count, member, result.rosters[index])
    }
  }

  // Every shortage is told, and no false one.
  claim every index, need in needs {
    tells_shortages(need, longest(crew), result.rosters, result.shortages[index])
  }

  // No one person could be filled in a better way.
  claim every index, member in crew {
    every other: List<Duty> {
      if may_be_given(rules, duty_count, member, other) {
        is_as_good(needs, longest(crew), preferred, result.rosters, index, other)
      }
    }
  }

  plan = planner.plan(rules, duty_count, crew)
  manning = settle(plan, duty_count, crew, needs, preferred)
  Draft { plan, rosters: manning.rosters, shortages: manning.shortages() }
}

// Goes round the crew until a whole round changes nothing. That ends, since each change after the
// first round leaves fewer places short, or else leaves as many and is better for that member by a
// test that doesn't depend on the others.
fn settle(
  plan: Plan,
  duty_count: Size,
  crew: [Member],
  needs: [Need],
  preferred: Duties,
) -> Manning {
  proved require plan.compiled.member_starts.size == crew.size and plan.dead_ends.size == crew.size
  proved require every index, member in crew {
    is_usable(plan.table_for(index), plan.start_of(index), member.slots, duty_count)
  }

  claim is_for(result, needs, crew)
  claim every index, member in crew {
    has_best(
      plan.table_for(index),
      plan.start_of(index),
      member.slots,
      needs,
      longest(crew),
      preferred,
      result.rosters,
      index,
    )
  }

  day_count = longest(crew)
  var manning = Manning(needs, day_count, crew.size)
  loop {
    var is_settled = true
    for index, member in crew {
      // While nobody has changed in this round, those who've had their turn still have their best.
      invariant if is_settled {
        every done in 0..index {
          has_best(
            plan.table_for(done),
            plan.start_of(done),
            crew[done].slots,
            needs,
            day_count,
            preferred,
            manning.rosters,
            done,
          )
        }
      }

      spec earlier = manning.rosters
      before = manning.assign(index, [])
      lookup = plan.table_for(index)
      start = plan.start_of(index)
      openings = manning.openings(duty_count)
      worth = worth_of(openings, preferred)
      best = best_solution(lookup, start, member.slots, worth) else []
      proof most_worth_is_best(
        lookup,
        start,
        member.slots,
        Turn { manning, member: index, duty_count, preferred, openings, worth },
        best,
      )
      if best != before { is_settled = false }
      _ = manning.assign(index, best)
      prove if is_settled { identical(manning.rosters, earlier) }
    }

    if is_settled { return manning }
  }
}

// A preferred duty is worth 1, and filling a place is worth more than a whole roster of those.
fn worth_of(openings: [List<Int>], preferred: Duties) -> Worth {
  claim is_worth_of(openings, preferred, result)

  place_worth = openings.size + 1
  openings.map(places => {
    List.filled_by(places.size, duty => place_worth * places[duty] + Int(preferred.has(duty)))
  })
}

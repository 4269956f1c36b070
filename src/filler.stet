// Fills a whole crew's rosters to the manning that's needed, one person at a time.
import ./completion { Worth }
import ./manning { Manning, Need, Shortage }
import ./planner { Plan }
import ./roster { Member, longest }
import ./rules { Duties, Duty, Rule }

pub data Draft {
  plan: Plan,                       // It says who can't be completed, or can't avoid a dead end.
  rosters: List<List<Duty>>,        // One for each member, with no days if they can't be completed.
  shortages: List<List<Shortage>>,  // One list for each need.
}

pub fn Draft.is_short(self) -> Bool { @shortages.any(of_need => not of_need.is_empty()) }

pub fn fill(
  rules: [Rule],
  duty_count: Size,
  crew: [Member],
  needs: [Need],
  preferred: Duties,
) -> Draft {
  plan = planner.plan(rules, duty_count, crew)
  var manning = Manning(needs, longest(crew), crew.size), is_settled = false

  // This ends, since each change after the first round leaves fewer places short, or else leaves as
  // many and is better for that member by a test that doesn't depend on the others.
  while not is_settled {
    is_settled = true
    for index, member in crew {
      before = manning.assign(index, [])
      worth = worth_of(manning.openings(duty_count), preferred)
      best = completion.best_solution(
        plan.table_for(index),
        plan.start_of(index),
        member.slots,
        worth,
      ) else continue
      if best != before { is_settled = false }
      _ = manning.assign(index, best)
    }
  }

  Draft { plan, rosters: manning.rosters, shortages: manning.shortages() }
}

// A preferred duty is worth 1, and filling a place is worth more than a whole roster of those.
fn worth_of(openings: [List<Int>], preferred: Duties) -> Worth {
  place_worth = openings.size + 1
  openings.map(places => {
    List.filled_by(places.size, duty => place_worth * places[duty] + Int(preferred.has(duty)))
  })
}

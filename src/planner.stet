// Plans a whole crew from one table.
import ./compiler
import ./completion { Outcome }
import ./lookup { Table }
import ./roster { Member }
import ./rulebook { WrittenRule }
import ./rules { Duty, Rule, permits }

pub data Plan {
  lookup: Table,            // Its first start is the fresh one, and the members' starts follow.
  outcomes: List<Outcome>,  // One for each member.
}

// The roster keeps to what was written for the member, and to the rules after the member's past.
pub spec fn completes(rules: [Rule], duty_count: Int, member: Member, roster: [Duty]) -> Bool {
  completion.fits(member.slots, roster) and permits(rules, duty_count, member.past.days, roster)
}

// There are offers just if the roster can be completed, and a duty is offered for a day just if the
// roster can be completed with it.
pub spec fn is_right(rules: [Rule], duty_count: Int, member: Member, outcome: Outcome) -> Bool {
  :offers(offers) = outcome
    else return every roster: List<Duty> { not completes(rules, duty_count, member, roster) }
  (any roster: List<Duty> { completes(rules, duty_count, member, roster) })
    and offers.size == member.slots.size
    and every day in 0..offers.size {
      every duty: Duty {
        offers[day].has(duty) == any roster: List<Duty> {
          completes(rules, duty_count, member, roster) and roster[day] == duty
        }
      }
    }
}

pub fn plan(rules: [Rule], duty_count: Size, crew: [Member]) -> Plan {
  claim result.outcomes.size == crew.size
  claim every index, member in crew { is_right(rules, duty_count, member, result.outcomes[index]) }

  var pasts: List<List<Duty>> = [[]]
  pasts.append(crew.map(member => member.past.days))
  lookup = compiler.compile(rules, duty_count, pasts)
  var outcomes = List<Outcome>()
  for index, member in crew {
    invariant outcomes.size == index
      and every done in 0..index { is_right(rules, duty_count, crew[done], outcomes[done]) }

    prove every roster: List<Duty> {
      completion.solves(lookup, lookup.starts[index + 1], member.slots, roster)
        == completes(rules, duty_count, member, roster)
    }

    outcomes.push(completion.complete(lookup, lookup.starts[index + 1], member.slots))
  }

  Plan { lookup, outcomes }
}

// For a member who's stuck on `day`, returns some rules that are enough to cause that, and none of
// which could be left out.
pub fn rules_to_blame(
  written: [WrittenRule],
  duty_count: Size,
  member: Member,
  day: Size,
) -> List<WrittenRule> {
  var blamed = copy written
  pasts = [member.past.days]
  for index in reverse 0..written.size {
    others = blamed[..index] + blamed[index + 1..]
    lookup = compiler.compile(others.flat_map(rule => rule.parts), duty_count, pasts)
    if completion.complete(lookup, lookup.starts[0], member.slots[..day + 1]) is :stuck(_) {
      blamed = others
    }
  }

  blamed
}

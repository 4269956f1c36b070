// Plans a whole crew from one table.
import ./compiler
import ./completion { Outcome }
import ./counter
import ./dead_ends { DeadEnds }
import ./lookup { Table }
import ./roster { Member }
import ./rulebook { WrittenRule, parts_of }
import ./rules { Duty, Rule, permits }

part proofs/planner

pub data Plan {
  lookup: Table,              // Its first start is the fresh one, and the members' starts follow.
  outcomes: List<Outcome>,    // One for each member.
  dead_ends: List<DeadEnds>,  // One for each member.
}

// The roster keeps to what was written for the member, and to the rules after the member's past.
pub spec fn completes(rules: [Rule], duty_count: Int, member: Member, roster: [Duty]) -> Bool {
  completion.fits(member.slots, roster) and permits(rules, duty_count, member.past.days, roster)
}

// The member's first `days` days can be filled as they were written, within the rules.
pub spec fn can_fill(rules: [Rule], duty_count: Int, member: Member, days: Int) -> Bool {
  0 <= days <= member.slots.size and any roster: List<Duty> {
    completion.fits(member.slots[..days], roster)
      and permits(rules, duty_count, member.past.days, roster)
  }
}

pub spec fn first_fails_on(rules: [Rule], duty_count: Int, member: Member, day: Int) -> Bool {
  day < member.slots.size
    and can_fill(rules, duty_count, member, day)
    and not can_fill(rules, duty_count, member, day + 1)
}

// There are offers just if the roster can be completed, and a duty is offered for a day just if the
// roster can be completed with it. Otherwise the day that's named is the first that fails.
pub spec fn is_right(rules: [Rule], duty_count: Int, member: Member, outcome: Outcome) -> Bool {
  match outcome {
    :stuck(day) => first_fails_on(rules, duty_count, member, day)
      and every roster: List<Duty> { not completes(rules, duty_count, member, roster) }
    :offers(offers) => (any roster: List<Duty> { completes(rules, duty_count, member, roster) })
      and offers.size == member.slots.size
      and every day in 0..offers.size {
        every duty: Duty {
          offers[day].has(duty) == any roster: List<Duty> {
            completes(rules, duty_count, member, roster) and roster[day] == duty
          }
        }
      }
  }
}

pub fn plan(rules: [Rule], duty_count: Size, crew: [Member]) -> Plan {
  claim result.outcomes.size == crew.size
  claim every index, member in crew { is_right(rules, duty_count, member, result.outcomes[index]) }

  var pasts: List<List<Duty>> = [[]]
  pasts.append(crew.map(member => member.past.days))
  lookup = compiler.compile(rules, duty_count, pasts)
  var outcomes = List<Outcome>()
  for index, member in crew {
    invariant outcomes.size == index
      and every done in 0..index { is_right(rules, duty_count, crew[done], outcomes[done]) }

    prove every roster: List<Duty> {
      completion.solves(lookup, lookup.starts[index + 1], member.slots, roster)
        == completes(rules, duty_count, member, roster)
    }

    outcomes.push(completion.complete(lookup, lookup.starts[index + 1], member.slots))
  }

  Plan { lookup, outcomes, dead_ends: find_dead_ends(lookup, crew, outcomes) }
}

fn find_dead_ends(lookup: Table, crew: [Member], outcomes: [Outcome]) -> List<DeadEnds> {
  safe = dead_ends.pruned(lookup)
  List.filled_by(crew.size, index => {
    dead_ends.find(safe, lookup.starts[index + 1], crew[index].slots, outcomes[index])
  })
}

// For a member who's stuck on `day`, returns some rules that are enough to cause that, and none of
// which could be left out.
pub fn rules_to_blame(
  written: [WrittenRule],
  duty_count: Size,
  member: Member,
  day: Size,
) -> List<WrittenRule> {
  require day < member.slots.size
  claim every rule in result { written.has(rule) }
  claim can_fill(parts_of(result), duty_count, member, day + 1)
    == can_fill(parts_of(written), duty_count, member, day + 1)
  claim every index in 0..result.size {
    can_fill(parts_of(result.without(index)), duty_count, member, day + 1)
  }

  var blamed = copy written
  for index in reverse 0..written.size {
    // The rules that have been kept so far stay needed, whichever others are dropped.
    invariant are_needed(blamed, index, duty_count, member, day + 1)

    var others = copy blamed
    others.remove(index)
    if is_stuck(others, duty_count, member, day + 1) {
      proof others_stay_needed(blamed, index, duty_count, member, day + 1)
      proof fewer_rules_allow_more(written, others, duty_count, member, day + 1)
      blamed = others
    }
  }

  blamed
}

// Returns true if these rules leave no way to fill the member's first `days` days. A table of all
// of them can be huge, and few usually matter. So a rule is only compiled in once a trial roster
// has broken it.
fn is_stuck(written: [WrittenRule], duty_count: Size, member: Member, days: Size) -> Bool {
  claim result == not can_fill(parts_of(written), duty_count, member, days)

  rules = written.flat_map(rule => rule.parts)
  pasts = [member.past.days]
  var compiled = List<Rule>()
  loop {
    invariant every rule in compiled { rules.has(rule) }

    lookup = compiler.compile(compiled, duty_count, pasts)
    trial = completion.any_solution(lookup, lookup.starts[0], member.slots[..days]) else return true
    broken = rules.first_where(rule => not counter.allows_roster(rule, member.past.days, trial))
      else return false
    compiled.push(broken)
  }
}

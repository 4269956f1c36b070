// Plans a whole crew from one table.
import ./compiler
import ./completion { Outcome }
import ./lookup { Table }
import ./roster { Member }
import ./rules { Duty, Rule }

pub data Plan {
  lookup: Table,            // Its first start is the fresh one, and the members' starts follow.
  outcomes: List<Outcome>,  // One for each member.
}

pub fn plan(rules: [Rule], duty_count: Size, crew: [Member]) -> Plan {
  var pasts: List<List<Duty>> = [[]]
  for member in crew { pasts.push(member.past.days) }
  lookup = compiler.compile(rules, duty_count, pasts)
  var outcomes = List<Outcome>()
  for index, member in crew {
    outcomes.push(completion.complete(lookup, lookup.starts[index + 1], member.slots))
  }

  Plan { lookup, outcomes }
}

// For a member who's stuck on `day`, returns the positions of some rules that are enough to cause
// that, and none of which could be left out.
pub fn rules_to_blame(rules: [Rule], duty_count: Size, member: Member, day: Size) -> List<Size> {
  var blamed: List<Size> = List.filled_by(rules.size, index => index)
  pasts = [member.past.days]
  for index in reverse 0..rules.size {
    others = blamed.filter(other => other != index)
    lookup = compiler.compile(others.map(other => rules[other]), duty_count, pasts)
    if completion.complete(lookup, lookup.starts[0], member.slots[..day + 1]) is :stuck(_) {
      blamed = others
    }
  }

  blamed
}

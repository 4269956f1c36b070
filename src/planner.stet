// Plans a whole crew from one table.
import ./compiler
import ./completion { Outcome }
import ./lookup { Table }
import ./roster { Member }
import ./rules { Duty, Rule }

pub data Plan {
  lookup: Table,            // Its first start is the fresh one, and the members' starts follow.
  outcomes: List<Outcome>,  // One for each member.
}

pub fn plan(rules: [Rule], duty_count: Size, crew: [Member]) -> Plan {
  var pasts: List<List<Duty>> = [[]]
  for member in crew { pasts.push(member.past.days) }
  lookup = compiler.compile(rules, duty_count, pasts)
  var outcomes = List<Outcome>()
  for index, member in crew {
    outcomes.push(completion.complete(lookup, lookup.starts[index + 1], member.slots))
  }

  Plan { lookup, outcomes }
}

// One table for a whole crew, and the state that each of them starts in.
import ./compiler
import ./lookup { AnyRoster, State, Table }
import ./roster { Member }
import ./rules { Duty, Rule, permits }

pub type CrewTable {
  pub readonly lookup: Table,
  pub readonly fresh_start: State,          // For someone with nothing owed or under way.
  pub readonly member_starts: List<State>,  // One for each member, after their past.
}

pub fn CrewTable.new(rules: [Rule], duty_count: Size, crew: [Member]) -> CrewTable {
  claim result.lookup.is_closed() and result.lookup.is_smallest()
  claim result.lookup.starts == [result.fresh_start] + result.member_starts
  claim is_start_after(rules, duty_count, [], result.lookup, result.fresh_start)
  claim result.member_starts.size == crew.size and every index, member in crew {
    is_start_after(rules, duty_count, member.past.days, result.lookup, result.member_starts[index])
  }

  no_days = List<Duty>()
  lookup = compiler.compile(rules, duty_count, [no_days] + crew.map(member => member.past.days))
  CrewTable { fresh_start: lookup.starts[0], member_starts: copy lookup.starts[1..], lookup }
}

// From this state, the table accepts exactly the rosters that the rules accept after the past.
pub spec fn is_start_after(
  rules: [Rule],
  duty_count: Int,
  past: [Duty],
  lookup: Table,
  start: State,
) -> Bool {
  start < lookup.rows.size and every roster: AnyRoster {
    lookup.accepts(start, roster.days) == permits(rules, duty_count, past, roster.days)
  }
}

// Finds the rules to blame for a roster that can't be completed.
import ./compiler
import ./completion
import ./counter
import ./planner { can_fill }
import ./roster { Member }
import ./rulebook { WrittenRule, parts_of }
import ./rules { Rule }

part proofs/blame

// For a member who's stuck on `day`, returns some rules that are enough to cause that, and none of
// which could be left out.
pub fn rules_to_blame(
  written: [WrittenRule],
  duty_count: Size,
  member: Member,
  day: Size,
) -> List<WrittenRule> {
  require day < member.slots.size
  claim every rule in result { written.has(rule) }
  claim can_fill(parts_of(result), duty_count, member, day + 1)
    == can_fill(parts_of(written), duty_count, member, day + 1)
  claim every index in 0..result.size {
    can_fill(parts_of(result.without(index)), duty_count, member, day + 1)
  }

  var blamed = copy written
  for index in reverse 0..written.size {
    // The rules that have been kept so far stay needed, whichever others are dropped.
    invariant are_needed(blamed, index, duty_count, member, day + 1)

    var others = copy blamed
    others.remove(index)
    if is_stuck(others, duty_count, member, day + 1) {
      proof others_stay_needed(blamed, index, duty_count, member, day + 1)
      proof fewer_rules_allow_more(written, others, duty_count, member, day + 1)
      blamed = others
    }
  }

  blamed
}

// Returns true if these rules leave no way to fill the member's first `days` days. A table of all
// of them can be huge, and few usually matter. So a rule is only compiled in once a trial roster
// has broken it.
fn is_stuck(written: [WrittenRule], duty_count: Size, member: Member, days: Size) -> Bool {
  claim result == not can_fill(parts_of(written), duty_count, member, days)

  rules = written.flat_map(rule => rule.parts)
  pasts = [member.past.days]
  var compiled = List<Rule>()
  loop {
    invariant every rule in compiled { rules.has(rule) }

    lookup = compiler.compile(compiled, duty_count, pasts)
    trial = completion.any_solution(lookup, lookup.starts[0], member.slots[..days]) else return true
    broken = rules.first_where(
      rule => counter.first_breach(rule, member.past.days, trial) is not none
    ) else return false
    compiled.push(broken)
  }
}

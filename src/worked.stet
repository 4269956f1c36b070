// A finished roster, which has one duty for each day, and the rules that it broke.
import ./carry_over { Past }
import ./counter
import ./roster { Member }
import ./rules { Rule, breaks }
import ./words { Mistake }

// A member whose roster is finished.
pub data Worked {
  line: Int,
  name: Text,
  whole: Past,         // The days before the |, and then those of the roster.
  roster_start: Size,  // How many of those days came before the |.
} where roster_start <= whole.days.size

// Everyone has one duty for each day, and nobody's roster is shorter than another's.
spec fn is_finished(crew: [Member]) -> Bool {
  every member in crew {
    (every slot in member.slots { slot.size == 1 })
      and every other in crew { other.slots.size <= member.slots.size }
  }
}

// These are just the days of the member's line, and they go back far enough if its past does.
spec fn Worked.is_from(self, member: Member) -> Bool {
  @whole.days == member.past.days + member.slots.map(slot => slot.first() else 0)
    and @whole.is_from_fresh == member.past.is_from_fresh
    and @roster_start == member.past.days.size
    and every rule: Rule {
      if member.past.settles(rule) { @whole.settles(rule) }
    }
}

// Returns what each member worked. Fails for the first whose roster isn't finished. It takes the
// crew, so that their days are never held in both shapes at once.
pub fn by_crew(take crew: List<Member>) -> List<Worked> {
  claim succeeds == is_finished(old crew)
  claim if succeeds {
    result.size == (old crew).size
      and every index, member in old crew { result[index].is_from(member) }
  }

  day_count = roster.longest(crew)
  for member in crew { demand_finished(member, day_count) }
  var finished = List<Worked>()
  for member in take crew { finished.push(by_member(member)) }
  finished
}

fn demand_finished(member: Member, day_count: Size) {
  if member.slots.find_where(slot => slot.size != 1) is some(day) {
    fail Mistake {
      line: member.line,
      message: "{member.name} has a choice of duties on day {day + 1}. Write the one that was worked",
    }
  }

  if member.slots.size < day_count {
    days = member.slots.size.with_noun("day", "days")
    fail Mistake {
      line: member.line,
      message: "{member.name} has a roster of {days}, shorter than the longest, "
        + "which has {day_count.with_commas()}",
    }
  }
}

fn by_member(member: Member) -> Worked {
  proved require every slot in member.slots { slot.size == 1 }
  claim result.is_from(member)

  month = member.slots.map(slot => slot[0])
  var whole = member.past
  whole.days.extend(month)
  prove every rule: Rule {
    if member.past.settles(rule) { whole.settles(rule) }
  } by {
    carry_over.later_days_stay_settled(rule, member.past, month, whole)
  }

  Worked { line: member.line, name: member.name, whole, roster_start: member.past.days.size }
}

spec fn Worked.broke(self, parts: [Rule], day: Int) -> Bool {
  any part in parts { breaks(part, @whole.days, @roster_start + day) }
}

// Returns the roster's first day that broke any of a written rule's parts.
pub fn Worked.first_breach(self, parts: [Rule]) -> Size? {
  claim if result is some(day) { @broke(parts, day) }
  claim every day in 0..(result else (@whole.days.size - @roster_start)) { not @broke(parts, day) }

  past = @whole.days[..@roster_start]
  month = @whole.days[@roster_start..]
  parts.filter_map(part => counter.first_breach(part, past, month)).min()
}

// Turns the days that a crew has worked into the pasts that their next roster starts from.
import ./carry_over { Past, judges_alike, shows_breach }
import ./roster { Member, max_days_on_a_side }
import ./rules { Duty, Rule }
import ./words { Mistake }

const usual_days_kept = 28

// Everyone has one duty for each day, and nobody's roster is shorter than another's.
spec fn is_finished(crew: [Member]) -> Bool {
  every member in crew {
    (every slot in member.slots { slot.size == 1 })
      and every other in crew { other.slots.size <= member.slots.size }
  }
}

// The member's past, and then their roster, if it's finished.
spec fn worked(member: Member) -> [Duty] {
  member.past.days + member.slots.map(slot => slot.first() else 0)
}

// The past is at least the last 28 of these days, or all of them. It goes back far enough for each
// rule, and the days that it leaves out make no difference to any roster.
spec fn stands_for(rules: [Rule], past: Past, days: [Duty]) -> Bool {
  min(28, days.size) <= past.days.size <= days.size
    and past.days == days[days.size - past.days.size..]
    and every rule in rules { past.settles(rule) and judges_alike(rule, days, past.days) }
}

// Each breach that the past shows is one that all of these days show, on the same date.
spec fn makes_up_no_breach(rules: [Rule], past: Past, is_from_fresh: Bool, days: [Duty]) -> Bool {
  every rule in rules {
    every day in 0..past.days.size {
      if shows_breach(rule, past.is_from_fresh, past.days, day) {
        shows_breach(rule, is_from_fresh, days, days.size - past.days.size + day)
      }
    }
  }
}

// Returns each member's new past. Fails for the first whose roster isn't finished, or else for the
// first whose new past would be too long to read.
pub fn pasts(rules: [Rule], crew: [Member]) -> List<Past> {
  claim if succeeds { is_finished(crew) and result.size == crew.size }
  claim if succeeds {
    every index, member in crew {
      stands_for(rules, result[index], worked(member)) and result[index].days.size <= 10_000
    }
  }

  claim if succeeds {
    every index, member in crew {
      makes_up_no_breach(rules, result[index], member.past.is_from_fresh, worked(member))
    }
  }

  claim if fails {
    not is_finished(crew) or any member in crew { worked(member).size > 10_000 }
  }

  day_count = roster.longest(crew)
  for member in crew { demand_finished(member, day_count) }
  var carried = List<Past>()
  for member in crew { carried.push(new_past(rules, member)) }
  carried
}

fn demand_finished(member: Member, day_count: Size) {
  if member.slots.find_where(slot => slot.size != 1) is some(day) {
    fail Mistake {
      line: member.line,
      message: "{member.name} has a choice of duties on day {day + 1}. Write the one that was worked",
    }
  }

  if member.slots.size < day_count {
    days = member.slots.size.with_noun("day", "days")
    fail Mistake {
      line: member.line,
      message: "{member.name} has a roster of {days}, shorter than the longest, "
        + "which has {day_count.with_commas()}",
    }
  }
}

fn new_past(rules: [Rule], member: Member) -> Past {
  require every slot in member.slots { slot.size == 1 }
  claim if succeeds {
    stands_for(rules, result, worked(member)) and result.days.size <= 10_000
  }

  claim if fails { worked(member).size > 10_000 }

  days = member.past.days + member.slots.map(slot => slot[0])
  past = trimmed(rules, Past { ..member.past, days })
  if past.days.size > max_days_on_a_side {
    fail Mistake {
      line: member.line,
      message: "{member.name} would need more than {max_days_on_a_side.with_commas()} days "
        + "before the |, to show what's owed or under way",
    }
  }

  past
}

// Returns the latest days, with "fresh" before them if it's still true or they can't do without it.
fn trimmed(rules: [Rule], whole: Past) -> Past {
  claim stands_for(rules, result, whole.days)

  days = whole.days.last_items(days_to_keep(rules, whole))
  var past = Past { is_from_fresh: whole.is_from_fresh and days.size == whole.days.size, days }
  if not rules.all(rule => past.settles(rule)) { past.is_from_fresh = true }
  past
}

// Returns the usual number, unless "fresh" before so few days would forget a debt, or shorten a run
// that a rule is still counting. Then it returns the fewest that lose nothing.
fn days_to_keep(rules: [Rule], whole: Past) -> Size {
  claim min(28, whole.days.size) <= result <= whole.days.size
  claim every rule in rules {
    judges_alike(rule, whole.days, whole.days.last_items(result))
  }

  usual = min(usual_days_kept, whole.days.size)
  if loses_nothing(rules, whole, usual) { return usual }
  var too_few = usual, enough = whole.days.size
  while too_few + 1 < enough {
    middle = (too_few + enough) / 2
    if loses_nothing(rules, whole, middle) { enough = middle } else { too_few = middle }
  }

  enough
}

fn loses_nothing(rules: [Rule], whole: Past, kept: Size) -> Bool {
  rules.all(rule => whole.can_cut_to(kept, rule))
}

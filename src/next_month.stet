// Turns the days that a crew has worked into the pasts that their next roster starts from.
import ./carry_over { Past }
import ./roster { Member }
import ./rules { Duty, Rule }
import ./words { Mistake }

const usual_days_kept = 28

// Returns each member's new past. Fails for the first whose roster isn't finished.
pub fn pasts(rules: [Rule], crew: [Member]) -> List<Past> {
  day_count = roster.longest(crew)
  for member in crew { demand_finished(member, day_count) }
  crew.map(member => trimmed(rules, joined(member)))
}

fn demand_finished(member: Member, day_count: Size) {
  if member.slots.find_where(slot => slot.size != 1) is some(day) {
    fail Mistake {
      line: member.line,
      message: "{member.name} has a choice of duties on day {day + 1}. Write the one that was worked",
    }
  }

  if member.slots.size < day_count {
    days = member.slots.size.with_noun("day", "days")
    fail Mistake {
      line: member.line,
      message: "{member.name} has a roster of {days}, shorter than the longest, "
        + "which has {day_count.with_commas()}",
    }
  }
}

// Returns the member's past, followed by their finished roster.
fn joined(member: Member) -> Past {
  require every slot in member.slots { slot.size == 1 }

  Past { ..member.past, days: member.past.days + member.slots.map(slot => slot[0]) }
}

// Returns the latest days, with "fresh" before them if it's still true or they can't do without it.
fn trimmed(rules: [Rule], whole: Past) -> Past {
  days = whole.days.last_items(usual_days_kept)
  var past = Past { is_from_fresh: whole.is_from_fresh and days.size == whole.days.size, days }
  if not rules.all(rule => past.settles(rule)) { past.is_from_fresh = true }
  past
}

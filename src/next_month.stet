// Turns the days that a crew has worked into the pasts that their next roster starts from.
import ./carry_over { Past }
import ./roster { Member, max_days_on_a_side }
import ./rules { Duty, Rule }
import ./words { Mistake }

const usual_days_kept = 28

// Returns each member's new past. Fails for the first whose roster isn't finished, or else for the
// first whose new past would be too long to read.
pub fn pasts(rules: [Rule], crew: [Member]) -> List<Past> {
  day_count = roster.longest(crew)
  for member in crew { demand_finished(member, day_count) }
  crew.map(member => new_past(rules, member))
}

fn demand_finished(member: Member, day_count: Size) {
  if member.slots.find_where(slot => slot.size != 1) is some(day) {
    fail Mistake {
      line: member.line,
      message: "{member.name} has a choice of duties on day {day + 1}. Write the one that was worked",
    }
  }

  if member.slots.size < day_count {
    days = member.slots.size.with_noun("day", "days")
    fail Mistake {
      line: member.line,
      message: "{member.name} has a roster of {days}, shorter than the longest, "
        + "which has {day_count.with_commas()}",
    }
  }
}

fn new_past(rules: [Rule], member: Member) -> Past {
  require every slot in member.slots { slot.size == 1 }

  days = member.past.days + member.slots.map(slot => slot[0])
  past = trimmed(rules, Past { ..member.past, days })
  if past.days.size > max_days_on_a_side {
    fail Mistake {
      line: member.line,
      message: "{member.name} would need more than {max_days_on_a_side.with_commas()} days "
        + "before the |, to show what's owed or under way",
    }
  }

  past
}

// Returns the latest days, with "fresh" before them if it's still true or they can't do without it.
fn trimmed(rules: [Rule], whole: Past) -> Past {
  days = whole.days.last_items(days_to_keep(rules, whole))
  var past = Past { is_from_fresh: whole.is_from_fresh and days.size == whole.days.size, days }
  if not rules.all(rule => past.settles(rule)) { past.is_from_fresh = true }
  past
}

// Returns the usual number, unless "fresh" before so few days would forget a debt, or shorten a run
// that a rule is still counting. Then it returns the fewest that lose nothing.
fn days_to_keep(rules: [Rule], whole: Past) -> Size {
  usual = min(usual_days_kept, whole.days.size)
  if loses_nothing(rules, whole, usual) { return usual }
  var too_few = usual, enough = whole.days.size
  while too_few + 1 < enough {
    middle = (too_few + enough) / 2
    if loses_nothing(rules, whole, middle) { enough = middle } else { too_few = middle }
  }

  enough
}

fn loses_nothing(rules: [Rule], whole: Past, kept: Size) -> Bool {
  rules.all(rule => whole.can_cut_to(kept, rule))
}

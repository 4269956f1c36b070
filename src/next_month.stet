// Turns the days that a crew has worked into the pasts that their next roster starts from, and
// finds the rules that they broke.
import ./carry_over { Past, judges_alike, shows_breach }
import ./counter
import ./roster { Member, max_days_on_a_side }
import ./rules { Duty, Rule, breaks }
import ./words { Mistake }

const usual_days_kept = 28

// Everyone has one duty for each day, and nobody's roster is shorter than another's.
spec fn is_finished(crew: [Member]) -> Bool {
  every member in crew {
    (every slot in member.slots { slot.size == 1 })
      and every other in crew { other.slots.size <= member.slots.size }
  }
}

spec fn goes_back_enough(rules: [Rule], past: Past) -> Bool {
  every rule in rules { past.settles(rule) }
}

// The member's past, and then their roster, if it's finished.
spec fn worked(member: Member) -> [Duty] {
  member.past.days + member.slots.map(slot => slot.first() else 0)
}

// The past is at least the last 28 of these days, or all of them. It goes back far enough for each
// rule, and the days that it leaves out make no difference to any roster.
spec fn stands_for(rules: [Rule], past: Past, days: [Duty]) -> Bool {
  min(28, days.size) <= past.days.size <= days.size
    and past.days == days[days.size - past.days.size..]
    and every rule in rules { past.settles(rule) and judges_alike(rule, days, past.days) }
}

// Each breach that the past shows is one that all of these days show, on the same date.
spec fn makes_up_no_breach(rules: [Rule], past: Past, is_from_fresh: Bool, days: [Duty]) -> Bool {
  every rule in rules {
    every day in 0..past.days.size {
      if shows_breach(rule, past.is_from_fresh, past.days, day) {
        shows_breach(rule, is_from_fresh, days, days.size - past.days.size + day)
      }
    }
  }
}

// Returns each member's new past. Fails for the first whose roster isn't finished, or else for the
// first whose new past would be too long to read.
pub fn pasts(rules: [Rule], crew: [Member]) -> List<Past> {
  proved require every member in crew { goes_back_enough(rules, member.past) }
  claim if succeeds { is_finished(crew) and result.size == crew.size }
  claim if succeeds {
    every index, member in crew {
      stands_for(rules, result[index], worked(member)) and result[index].days.size <= 10_000
    }
  }

  claim if succeeds {
    every index, member in crew {
      makes_up_no_breach(rules, result[index], member.past.is_from_fresh, worked(member))
    }
  }

  claim if fails {
    not is_finished(crew) or any member in crew { worked(member).size > 10_000 }
  }

  day_count = roster.longest(crew)
  for member in crew { demand_finished(member, day_count) }
  var carried = List<Past>()
  for member in crew { carried.push(new_past(rules, member)) }
  carried
}

fn demand_finished(member: Member, day_count: Size) {
  if member.slots.find_where(slot => slot.size != 1) is some(day) {
    fail Mistake {
      line: member.line,
      message: "{member.name} has a choice of duties on day {day + 1}. Write the one that was worked",
    }
  }

  if member.slots.size < day_count {
    days = member.slots.size.with_noun("day", "days")
    fail Mistake {
      line: member.line,
      message: "{member.name} has a roster of {days}, shorter than the longest, "
        + "which has {day_count.with_commas()}",
    }
  }
}

fn new_past(rules: [Rule], member: Member) -> Past {
  require every slot in member.slots { slot.size == 1 }
  proved require goes_back_enough(rules, member.past)
  claim if succeeds {
    stands_for(rules, result, worked(member)) and result.days.size <= 10_000
  }

  claim if succeeds {
    makes_up_no_breach(rules, result, member.past.is_from_fresh, worked(member))
  }

  claim if fails { worked(member).size > 10_000 }

  whole = Past { ..member.past, days: member.past.days + member.slots.map(slot => slot[0]) }
  prove every rule in rules { whole.settles(rule) } by {
    carry_over.later_days_stay_settled(rule, member.past, member.slots.map(slot => slot[0]), whole)
  }

  past = trimmed(rules, whole)
  if past.days.size > max_days_on_a_side {
    fail Mistake {
      line: member.line,
      message: "{member.name} would need more than {max_days_on_a_side.with_commas()} days "
        + "before the |, to show what's owed or under way",
    }
  }

  past
}

// Returns the latest days, with "fresh" before them if it's still true or they can't do without it.
fn trimmed(rules: [Rule], whole: Past) -> Past {
  proved require goes_back_enough(rules, whole)
  claim stands_for(rules, result, whole.days)
  claim makes_up_no_breach(rules, result, whole.is_from_fresh, whole.days)

  days = whole.days.last_items(days_to_keep(rules, whole))
  if days.size == whole.days.size { return whole }
  past = Past { is_from_fresh: needs_fresh(rules, days), days }
  prove every rule in rules {
    every day in 0..past.days.size {
      if shows_breach(rule, past.is_from_fresh, past.days, day) {
        shows_breach(rule, whole.is_from_fresh, whole.days, whole.days.size - days.size + day)
      }
    }
  } by {
    carry_over.cut_shows_no_more(whole, rule, whole.days.size - days.size, past)
  }

  past
}

fn needs_fresh(rules: [Rule], days: [Duty]) -> Bool {
  past = Past { is_from_fresh: false, days }
  not rules.all(rule => past.settles(rule))
}

// Returns the fewest days, from the usual number up, that lose nothing and make up no breach.
fn days_to_keep(rules: [Rule], whole: Past) -> Size {
  claim min(28, whole.days.size) <= result <= whole.days.size
  claim every rule in rules {
    judges_alike(rule, whole.days, whole.days.last_items(result))
  }

  claim result == whole.days.size
    or not needs_fresh(rules, whole.days.last_items(result))
    or cuts_no_run_short(rules, whole, result)

  usual = min(usual_days_kept, whole.days.size)
  lossless = fewest(usual, whole.days.size, kept => loses_nothing(rules, whole, kept))
  with_fresh = days_to_keep_with_fresh(rules, whole, lossless)

  // Only "fresh" can make up a breach, so fewer days will do if they don't need it.
  enough = fewest(lossless, with_fresh, kept => not needs_fresh(rules, whole.days.last_items(kept)))
  prove every rule in rules {
    judges_alike(rule, whole.days, whole.days.last_items(enough))
  } by {
    if enough < whole.days.size {
      carry_over.more_days_lose_nothing(whole, rule, lossless, enough)
    }
  }

  enough
}

// Returns false if "fresh" before so few days would forget a debt, or shorten a run that a rule is
// still counting.
fn loses_nothing(rules: [Rule], whole: Past, kept: Size) -> Bool {
  rules.all(rule => whole.can_cut_to(kept, rule))
}

spec fn cuts_no_run_short(rules: [Rule], whole: Past, kept: Int) -> Bool {
  every rule in rules {
    if rule is :at_least(_) { whole.can_start_fresh(rule, whole.days.size - kept) }
  }
}

// Returns the fewest days, from `low` up, that make up no breach with "fresh" before them, or else
// all of them. Each number is tried in turn, since going back further can cut into another run.
fn days_to_keep_with_fresh(rules: [Rule], whole: Past, low: Size) -> Size {
  require min(1, whole.days.size) <= low <= whole.days.size
  claim low <= result <= whole.days.size
  claim result == whole.days.size or cuts_no_run_short(rules, whole, result)

  false_starts = rules.filter_map(rule => {
    if rule is :at_least(least) { whole.false_starts(least) } else { none }
  })

  for kept in low..whole.days.size {
    if not false_starts.any(is_false => is_false[whole.days.size - kept]) { return kept }
  }

  whole.days.size
}

// Returns the first number from `low` up that's enough, or else `high`. If a number is enough,
// those above it have to be too.
fn fewest(low: Size, high: Size, is_enough: fn(Size) -> Bool) -> Size {
  require low <= high
  claim low <= result <= high and (result == high or is_enough(result))

  if low == high or is_enough(low) { return low }
  var too_few = low, enough = high
  while too_few + 1 < enough {
    middle = (too_few + enough) / 2
    if is_enough(middle) { enough = middle } else { too_few = middle }
  }

  enough
}

spec fn broke(member: Member, parts: [Rule], day: Int) -> Bool {
  any part in parts { breaks(part, worked(member), member.past.days.size + day) }
}

// Returns the first day of a finished roster that broke any of a written rule's parts.
pub fn first_breach(parts: [Rule], member: Member) -> Size? {
  proved require every slot in member.slots { slot.size == 1 }
  claim if result is some(day) { broke(member, parts, day) }
  claim every day in 0..(result else member.slots.size) { not broke(member, parts, day) }

  month = member.slots.map(slot => slot[0])
  parts.filter_map(part => counter.first_breach(part, member.past.days, month)).min()
}

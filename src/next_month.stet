// Turns the days that a crew has worked into the pasts that their next roster starts from.
import ./carry_over { Past, judges_alike }
import ./roster { max_days_on_a_side }
import ./rules { Duty, Rule }
import ./words { Mistake }
import ./worked { Worked }

// The claims spell out 28 and 10,000 to pin them, and so take no limit from the code they check.
const usual_days_kept = 28

spec fn goes_back_enough(rules: [Rule], past: Past) -> Bool {
  every rule in rules { past.settles(rule) }
}

// The past is at least the last 28 days of the whole, or all of them. It goes back far enough for
// each rule, and the days that it leaves out make no difference to any roster.
spec fn stands_for(rules: [Rule], past: Past, whole: Past) -> Bool {
  min(28, whole.days.size) <= past.days.size <= whole.days.size
    and past.days == whole.days[whole.days.size - past.days.size..]
    and every rule in rules {
      past.settles(rule) and judges_alike(rule, whole.days, past.days)
    }
}

// Each breach that the past shows is one that the whole shows, on the same date.
spec fn makes_up_no_breach(rules: [Rule], past: Past, whole: Past) -> Bool {
  every rule in rules {
    every day in 0..past.days.size {
      if past.shows_breach(rule, day) {
        whole.shows_breach(rule, whole.days.size - past.days.size + day)
      }
    }
  }
}

// Returns each member's new past. Fails for the first whose new past would be too long to read.
pub fn pasts(rules: [Rule], crew: [Worked]) -> List<Past> {
  proved require every member in crew { goes_back_enough(rules, member.whole) }
  claim if succeeds { result.size == crew.size }
  claim if succeeds {
    every index, member in crew {
      stands_for(rules, result[index], member.whole) and result[index].days.size <= 10_000
    }
  }

  claim if succeeds {
    every index, member in crew { makes_up_no_breach(rules, result[index], member.whole) }
  }

  claim if fails {
    any member in crew { member.whole.days.size > 10_000 }
  }

  var carried = List<Past>()
  for member in crew {
    past = trimmed(rules, member.whole)
    if past.days.size > max_days_on_a_side { fail too_many_days(member) }
    carried.push(past)
  }

  carried
}

fn too_many_days(member: Worked) -> Mistake {
  Mistake {
    line: member.line,
    message: "{member.name} would need more than {max_days_on_a_side.with_commas()} days "
      + "before the |, to show what's owed or under way",
  }
}

// Returns the latest days, with "fresh" before them if it's still true or they can't do without it.
fn trimmed(rules: [Rule], whole: Past) -> Past {
  proved require goes_back_enough(rules, whole)
  claim stands_for(rules, result, whole)
  claim makes_up_no_breach(rules, result, whole)

  days = whole.days.last_items(days_to_keep(rules, whole))
  if days.size == whole.days.size { return whole }
  past = Past { is_from_fresh: needs_fresh(rules, days), days }
  prove every rule in rules {
    every day in 0..past.days.size {
      if past.shows_breach(rule, day) {
        whole.shows_breach(rule, whole.days.size - days.size + day)
      }
    }
  } by {
    carry_over.cut_shows_no_more(whole, rule, whole.days.size - days.size, past)
  }

  past
}

fn needs_fresh(rules: [Rule], days: [Duty]) -> Bool {
  past = Past { is_from_fresh: false, days }
  not rules.all(rule => past.settles(rule))
}

// Returns the fewest days, from the usual number up, that lose nothing and make up no breach.
fn days_to_keep(rules: [Rule], whole: Past) -> Size {
  claim min(28, whole.days.size) <= result <= whole.days.size
  claim every rule in rules {
    judges_alike(rule, whole.days, whole.days.last_items(result))
  }

  claim result == whole.days.size
    or not needs_fresh(rules, whole.days.last_items(result))
    or whole.is_safe_start_for_all(rules, whole.days.size - result)

  // Keeping more days never loses anything, so the second search can't undo the first.
  low = fewest_that_lose_nothing(rules, whole)
  kept = fewest_that_make_up_no_breach(rules, whole, low)
  prove every rule in rules { judges_alike(rule, whole.days, whole.days.last_items(kept)) } by {
    if kept < whole.days.size { carry_over.more_days_lose_nothing(whole, rule, low, kept) }
  }

  kept
}

// Returns the fewest days, from the usual number up, that forget no debt, and shorten no run that a
// rule is still counting.
fn fewest_that_lose_nothing(rules: [Rule], whole: Past) -> Size {
  usual = min(usual_days_kept, whole.days.size)
  fewest(usual, whole.days.size, kept => rules.all(rule => whole.can_cut_to(kept, rule)))
}

// Only "fresh" can make up a breach, so days will do if they have a safe start, or need no "fresh".
// Returns whichever comes first from `low` up, by looking for the second only as far as the first.
fn fewest_that_make_up_no_breach(rules: [Rule], whole: Past, low: Size) -> Size {
  with_safe_start = fewest_with_safe_start(rules, whole, low)
  fewest(low, with_safe_start, kept => not needs_fresh(rules, whole.days.last_items(kept)))
}

// Returns the fewest days, from `low` up, that begin with a safe start, or else all of them. Each
// number is tried in turn, since going back further can cut into another run.
fn fewest_with_safe_start(rules: [Rule], whole: Past, low: Size) -> Size {
  require min(1, whole.days.size) <= low <= whole.days.size
  claim low <= result <= whole.days.size
  claim result == whole.days.size or whole.is_safe_start_for_all(rules, whole.days.size - result)

  safe_starts = rules.filter_map(rule => {
    if rule is :at_least(least) { whole.safe_starts(least) } else { none }
  })

  for kept in low..whole.days.size {
    if safe_starts.all(is_safe => is_safe[whole.days.size - kept]) { return kept }
  }

  whole.days.size
}

// Returns the first number from `low` up that's enough, or else `high`. If a number is enough,
// those above it have to be too.
fn fewest(low: Size, high: Size, is_enough: fn(Size) -> Bool) -> Size {
  require low <= high
  claim low <= result <= high and (result == high or is_enough(result))

  if low == high or is_enough(low) { return low }
  var too_few = low, enough = high
  while too_few + 1 < enough {
    middle = (too_few + enough) / 2
    if is_enough(middle) { enough = middle } else { too_few = middle }
  }

  enough
}

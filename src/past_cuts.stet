// Where `next` may cut a past. A cut has to lose nothing, and to make up no breach.
part of carry_over

// The rule judges each day of any roster in the same way after either list of days.
pub spec fn judges_alike(rule: Rule, first: [Duty], second: [Duty]) -> Bool {
  every roster: List<Duty> {
    every day in 0..roster.size {
      breaks(rule, first + roster, first.size + day)
        == breaks(rule, second + roster, second.size + day)
    }
  }
}

// Returns true if a fresh start, `kept` days ago, would carry just what all of the days do.
// Counting keeps counters in order, so if that's true of some days, it's true of more.
pub fn Past.can_cut_to(self, kept: Size, rule: Rule) -> Bool {
  claim if result { judges_alike(rule, @days, @days.last_items(kept)) }

  latest = @days.last_items(kept)
  if @carried(rule) != counter.simplified(rule, counter.after(rule, latest)) { return false }
  proof alike_counters_judge_alike(rule, @days, latest)
  true
}

// A fresh start on this day would show no breach that all of the listed days don't.
pub spec fn Past.can_start_fresh(self, rule: Rule, start: Int) -> Bool {
  0 <= start <= @days.size and every day in 0..@days.size - start {
    if breaks(rule, @days[start..], day) { @shows_breach(rule, start + day) }
  }
}

// Returns whether a fresh start on each day would make a run look too short, where all of the
// listed days don't show that it was. No other kind of rule can be broken by leaving days out.
pub fn Past.false_starts(self, least: Run) -> List<Bool> {
  claim result.size == @days.size
  claim every start, is_false in result { is_false or @can_start_fresh(:at_least(least), start) }

  shown = @breaches(:at_least(least))
  var is_false = List.filled(@days.size, false), run_end = @days.size
  for day, duty in reverse @days {
    // `run_end` is the first day from here on that isn't part of the run.
    invariant day <= run_end <= @days.size
      and has_run(least.duties, @days, run_end, run_end - day)
      and (run_end == @days.size or not least.duties.has(@days[run_end]))
    invariant every start in day..@days.size {
      is_false[start] or @can_start_fresh(:at_least(least), start)
    }

    if not least.duties.has(duty) { run_end = day }
    is_false[day] = day < run_end < @days.size and run_end - day < least.days and not shown[run_end]
  }

  is_false
}

// Where `next` may cut a past. A cut has to lose nothing, and to make up no breach.
part of carry_over

// The rule judges each day of any roster in the same way after either list of days.
pub spec fn judges_alike(rule: Rule, first: [Duty], second: [Duty]) -> Bool {
  every roster: List<Duty> {
    every day in 0..roster.size {
      breaks(rule, first + roster, first.size + day)
        == breaks(rule, second + roster, second.size + day)
    }
  }
}

// Returns true if a fresh start, `kept` days ago, would carry just what all of the days do.
// Counting keeps counters in order, so if that's true of some days, it's true of more.
pub fn Past.can_cut_to(self, kept: Size, rule: Rule) -> Bool {
  claim if result { judges_alike(rule, @days, @days.last_items(kept)) }

  latest = @days.last_items(kept)
  if @carried(rule) != counter.simplified(rule, counter.after(rule, latest)) { return false }
  proof alike_counters_judge_alike(rule, @days, latest)
  true
}

// A day is a safe start if "fresh" just before it would make no run look too short, unless all of
// the listed days show that it was. No other kind of rule can be broken by leaving days out.
pub spec fn Past.is_safe_start(self, least: Run, start: Int) -> Bool {
  0 <= start <= @days.size and every day in 0..@days.size - start {
    if breaks(:at_least(least), @days[start..], day) {
      @shows_breach(:at_least(least), start + day)
    }
  }
}

pub spec fn Past.is_safe_start_for_all(self, rules: [Rule], start: Int) -> Bool {
  every rule in rules {
    if rule is :at_least(least) { @is_safe_start(least, start) }
  }
}

// Returns whether each of the listed days is a safe start.
pub fn Past.safe_starts(self, least: Run) -> List<Bool> {
  claim result.size == @days.size
  claim every start, is_safe in result {
    if is_safe { @is_safe_start(least, start) }
  }

  shown = @breaches(:at_least(least))
  var is_safe = List.filled(@days.size, true), run_end = @days.size
  for day, duty in reverse @days {
    // `run_end` is the first day from here on that isn't part of the run.
    invariant day <= run_end <= @days.size
      and has_run(least.duties, @days, run_end, run_end - day)
      and (run_end == @days.size or not least.duties.has(@days[run_end]))
    invariant every start in day..@days.size {
      if is_safe[start] { @is_safe_start(least, start) }
    }

    if not least.duties.has(duty) { run_end = day }
    looks_too_short = day < run_end < @days.size and run_end - day < least.days
    is_safe[day] = not looks_too_short or shown[run_end]
  }

  is_safe
}

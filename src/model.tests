// A slow, plain reading of the rules that looks at whole runs and has no counters, and random rules
// to try it on. It calls none of the program's functions.
import random
import ./lookup { Row, State, Table }
import ./rules { Duties, Duty, FollowUp, Rule, Run }

pub const duty_count = 3

// Returns each unbroken run of these duties, as its first day and the day after its last.
fn runs_of(duties: Duties, days: [Duty]) -> List<(Int, Int)> {
  var runs = List<(Int, Int)>(), start = 0
  for end in 0..=days.size {
    if end < days.size and duties.has(days[end]) { continue }
    if start < end { runs.push((start, end)) }
    start = end + 1
  }

  runs
}

pub fn is_broken_on(rule: Rule, days: [Duty], day: Int) -> Bool {
  match rule {
    :at_most(run) =>
      runs_of(run.duties, days).any(((start, end)) => run.days <= day - start and day < end)
    :at_least(run) =>
      runs_of(run.duties, days).any(((start, end)) => end == day and end - start < run.days)
    :follow_up(follow_up) => follow_up.held_back.has(days[day])
      and runs_of(follow_up.run.duties, days).any(
        ((start, end)) => end - start >= follow_up.run.days
          and end <= day
          and days[end..day].count(duty => follow_up.owed.has(duty)) < follow_up.days
      )
  }
}

// Returns true if no day of `roster` breaks a rule, for someone who has already had `past`.
pub fn accepts(rules: [Rule], past: [Duty], roster: [Duty]) -> Bool {
  days = past + roster
  for day in past.size..days.size {
    if rules.any(rule => is_broken_on(rule, days, day)) { return false }
  }

  true
}

// Returns a table that accepts any roster.
pub fn free_table(width: Size, start_count: Size) -> Table {
  Table { duty_count: width, rows: [Row.filled(width, 0)], starts: List.filled(start_count, 0) }
}

// Returns true if a finger can follow the roster through the table.
pub fn follows(lookup_table: Table, start: State, roster: [Duty]) -> Bool {
  var state = start
  for duty in roster { state = lookup_table.rows[state][duty] else return false }
  true
}

// Returns whether each pair of states accepts different rosters, by the textbook's table filling.
pub fn differences(rows: [Row]) -> List<List<Bool>> {
  var differs = List.filled(rows.size, List.filled(rows.size, false)), is_changing = true
  while is_changing {
    is_changing = false
    for a in 0..rows.size {
      for b in 0..rows.size {
        for duty in 0..rows[a].size {
          differ = match (rows[a][duty], rows[b][duty]) {
            (some(next_a), some(next_b)) => differs[next_a][next_b]
            (none, none) => false
            else => true
          }

          if differ and not differs[a][b] {
            differs[a][b] = true
            is_changing = true
          }
        }
      }
    }
  }

  differs
}

pub fn all_rosters(size: Size) -> List<List<Duty>> {
  var rosters: List<List<Duty>> = [[]]
  for _ in 0..size {
    rosters = rosters.flat_map(roster => List.filled_by(duty_count, duty => roster + [duty]))
  }

  rosters
}

// Tries every way to fill the slots.
pub fn solutions(rules: [Rule], past: [Duty], slots: [Duties]) -> List<List<Duty>> {
  all_rosters(slots.size).filter(roster => {
    (every at, duty in roster { slots[at].has(duty) }) and accepts(rules, past, roster)
  })
}

pub fn random_days(edit rng: random.Rng, most: Size) -> List<Duty> {
  List.filled_by(rng.below(most + 1), _ => rng.below(duty_count))
}

// Returns one or two duties.
pub fn random_duties(edit rng: random.Rng) -> Duties {
  var duties: Duties = [rng.below(duty_count)]
  duties.push_unique(rng.below(duty_count))
  duties
}

pub fn random_rule(edit rng: random.Rng) -> Rule {
  run = Run { duties: random_duties(edit rng), days: 1 + rng.below(3) }
  match rng.below(4) {
    0 => :at_most(run)
    1 => :at_least(run)
    else => :follow_up(FollowUp {
      run,
      days: 1 + rng.below(3),
      owed: random_duties(edit rng),
      held_back: random_duties(edit rng),
    })
  }
}

pub fn random_rules(edit rng: random.Rng) -> List<Rule> {
  List.filled_by(rng.below(5), _ => random_rule(edit rng))
}

// Random lines of a roster file, and the report that each should get, found by trying every roster.
// This calls none of the program's functions.
import random { Rng }
import ./drawn_rules { DrawnRule, RulesFile, draw_until, some_of }
import ./rules { Duties, Duty, FollowUp, Run }

pub data DrawnMember { past: List<Duty>, slots: List<Duties> }

fn allows(written: [DrawnRule], past: [Duty], duty: Duty) -> Bool {
  not written.any(rule => rule.forbids(past, duty))
}

pub fn draw_past(edit rng: Rng, file: RulesFile) -> List<Duty> {
  var past = List<Duty>()
  for _ in 0..rng.below(7) { past.grow_by(1 + rng.below(2), rng.below(file.names.size)) }
  past
}

pub fn DrawnMember.draw(edit rng: Rng, file: RulesFile) -> DrawnMember {
  DrawnMember {
    past: draw_past(edit rng, file),
    slots: List.filled_by(rng.below(6), _ => {
      if rng.chance(0.6) { file.all_duties() } else { some_of(edit rng, file.all_duties()) }
    }),
  }
}

// Writes the days with a count for those that repeat.
fn spell_days(edit rng: Rng, file: RulesFile, days: [Duties]) -> Text {
  days
    .chunks_by(slot => slot)
    .map(same => {
      slot = same[0]
      count = if same.size == 1 and rng.chance(0.7) { "" } else { "{same.size} " }
      count + if slot == file.all_duties() { "?" } else { file.spell(edit rng, slot) }
    })
    .join(", ")
}

// Returns the part of the member's line that comes after the name, and after any "fresh".
pub fn DrawnMember.spell(self, edit rng: Rng, file: RulesFile) -> Text {
  past: List<Duties> = @past.map(duty => [duty])
  "{spell_days(edit rng, file, past)} | {spell_days(edit rng, file, @slots)}"
}

// Returns the days that are owed now, and when the current run ends.
fn follow_up_debt(follow_up: FollowUp, past: [Duty]) -> (Int, Int) {
  var now = 0, when_run_ends = 0, end = 0
  for stretch in past.chunks_by(duty => follow_up.run.duties.has(duty)) {
    end += stretch.size
    if not follow_up.run.duties.has(stretch[0]) or stretch.size < follow_up.run.days { continue }
    if end < past.size {
      now = max(0, follow_up.days - past[end..].count(duty => follow_up.owed.has(duty)))
    } else {
      when_run_ends = follow_up.days
      if not follow_up.held_back.any(duty => follow_up.run.duties.has(duty)) { now = 0 }
    }
  }

  (now, when_run_ends)
}

fn debt(rule: DrawnRule, past: [Duty]) -> (Int, Int) {
  match rule.meaning {
    :plain(:at_most(_)) => (0, 0)
    :plain(:at_least(run)) => {
      length = past.size - 1 - (past.find_last_where(duty => not run.duties.has(duty)) else -1)
      (if length == 0 { 0 } else { max(0, run.days - length) }, 0)
    }
    :plain(:follow_up(follow_up)) => follow_up_debt(follow_up, past)
    :between(between) => {
      ways = [(between.first, between.second), (between.second, between.first)].map(
        ((from, to)) => {
          run = Run { duties: from, days: 1 }
          follow_up_debt(
            FollowUp { run, days: between.days, owed: between.owed, held_back: to },
            past,
          )
        }
      )

      (max(ways[0].0, ways[1].0), max(ways[0].1, ways[1].1))
    }
  }
}

pub fn DrawnMember.breach_lines(self, file: RulesFile) -> List<Text> {
  file.rules.filter_map(rule => {
    broken = List.filled_by(@past.size, day => rule.forbids(@past[..day], @past[day]))
    day = try broken.find_last_where(is_broken => is_broken)
    "Broken {(@past.size - day).with_noun("day", "days")} before the start: {rule.citation}"
  })
}

pub fn DrawnMember.debt_lines(self, file: RulesFile) -> List<Text> {
  var lines = List<Text>()
  for rule in file.rules {
    (now, when_run_ends) = debt(rule, @past)
    for (time, days) in [("at the start", now), ("when this run ends", when_run_ends)] {
      if days > 0 {
        lines.push("Owed {time}: {days.with_noun("day", "days")} for {rule.citation}")
      }
    }
  }

  lines
}

// Returns every way to fill the first `days` days.
pub fn DrawnMember.rosters(self, written: [DrawnRule], days: Size) -> List<List<Duty>> {
  var rosters: List<List<Duty>> = [[]]
  for slot in @slots[..days] {
    rosters = rosters.flat_map(roster => {
      slot.filter(duty => allows(written, @past + roster, duty)).map(duty => roster + [duty])
    })
  }

  rosters
}

pub fn DrawnMember.is_stuck(self, file: RulesFile) -> Bool {
  @rosters(file.rules, @slots.size).is_empty()
}

pub fn names(file: RulesFile, duties: Duties) -> Text {
  duties.map(duty => file.names[duty]).join(" or ")
}

fn DrawnMember.stuck_lines(self, file: RulesFile) -> List<Text> {
  var day = 1
  while not @rosters(file.rules, day).is_empty() { day += 1 }
  slot = @slots[day - 1]
  problem = if slot == file.all_duties() {
    "has no possible duty"
  } else {
    "can't be {names(file, slot)}"
  }

  // As binary numbers, the sets of rules come in order of their latest lines. So the first that's
  // enough has no rule to spare, and is the one that NOTES.md prefers.
  for set in 0..1 << file.rules.size {
    var blamed = List<DrawnRule>()
    for index, rule in file.rules {
      if ((set >> index) & 1) == 1 { blamed.push(rule) }
    }

    if @rosters(blamed, day).is_empty() {
      return ["This roster can't be completed: day {day} {problem}, because of"]
        + blamed.map(rule => rule.citation)
    }
  }

  panic("all of the rules together are enough")
}

// Drawn files have a few rules of up to 3 days, so their dead ends come far sooner than this.
pub const for_ever = 20

pub fn can_go_on(file: RulesFile, past: [Duty], days: Int) -> Bool {
  days == 0 or file.all_duties().any(duty => {
    allows(file.rules, past, duty) and can_go_on(file, past + [duty], days - 1)
  })
}

// `rosters` is every way to complete the member's roster.
fn DrawnMember.dead_end_lines(self, file: RulesFile, rosters: [List<Duty>]) -> List<Text> {
  if not rosters.any(roster => can_go_on(file, @past + roster, for_ever)) {
    return ["Every way to fill this roster leads to a dead end after it."]
  }

  days = List.filled_by(@slots.size, day => {
    file.all_duties().filter(duty => {
      with_it = rosters.filter(roster => roster[day] == duty)
      not with_it.is_empty()
        and not with_it.any(roster => can_go_on(file, @past + roster, for_ever))
    })
  })

  var lines = List<Text>(), done = 0
  for same in days.chunks_by(duties => duties) {
    range = if same.size == 1 { "Day {done + 1}" } else { "Days {done + 1}-{done + same.size}" }
    if not same[0].is_empty() {
      lines.push("{range}: {names(file, same[0])} leads to a dead end after the roster")
    }

    done += same.size
  }

  lines
}

// The columns have one space between them.
pub fn DrawnMember.plan_lines(self, file: RulesFile) -> List<Text> {
  rosters = @rosters(file.rules, @slots.size)
  if rosters.is_empty() { return @stuck_lines(file) }
  dead_ends = @dead_end_lines(file, rosters)
  if @slots.is_empty() { return ["No days to plan."] + dead_ends }
  days = List.filled_by(@slots.size, day => {
    written = if @slots[day] == file.all_duties() { "?" } else { names(file, @slots[day]) }
    offered = file.all_duties().filter(duty => rosters.any(roster => roster[day] == duty))
    (written, names(file, offered))
  })

  var lines: List<Text> = ["days written may take"], done = 0
  for same in days.chunks_by(day => day) {
    range = if same.size == 1 { "{done + 1}" } else { "{done + 1}-{done + same.size}" }
    lines.push("{range} {same[0].0} {same[0].1}")
    done += same.size
  }

  lines + dead_ends
}

// Returns rules and a member whose plan has a line that begins with `opening`.
pub fn draw_with_line(edit rng: Rng, opening: Str) -> (RulesFile, DrawnMember) {
  draw_until(
    () => {
      file = RulesFile.draw(edit rng)
      member = DrawnMember.draw(edit rng, file)
      (file, member)
    },
    ((file, member)) => member.plan_lines(file).any(line => line.starts_with(opening)),
  )
}

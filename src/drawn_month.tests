// Random finished months, and what `next` should keep and tell of each, found by trying the rules
// on each day and after each cut. This calls none of the program's functions.
import random { Rng }
import ./drawn_crew
import ./drawn_roster { DrawnMember, draw_past }
import ./drawn_rules { DrawnRule, RulesFile, draw_until }
import ./rules { Duty }

// Some of the stretches are long, so that a debt can stay unpaid for more than 28 days.
pub fn draw_finished(edit rng: Rng, file: RulesFile, day_count: Size) -> DrawnMember {
  var days = List<Duty>()
  while days.size < day_count {
    days.grow_by(1 + rng.below(if rng.chance(0.3) { 40 } else { 3 }), rng.below(file.names.size))
  }

  DrawnMember { past: draw_past(edit rng, file), slots: days[..day_count].map(duty => [duty]) }
}

pub fn draw_with_rules(edit rng: Rng) -> (RulesFile, DrawnMember) {
  file = RulesFile.draw(edit rng)
  day_count = rng.below(45)
  member = draw_finished(edit rng, file, day_count)
  (file, member)
}

// Drawn rules count up to 3 days, so any difference shows within 3 more days of one duty.
fn are_judged_alike(file: RulesFile, first: [Duty], second: [Duty]) -> Bool {
  duties = file.all_duties()
  sequels = duties.flat_map(duty => List.filled_by(4, days => List.filled(days, duty)))
  sequels.all(sequel => file.rules.all(rule => duties.all(duty => {
    rule.forbids(first + sequel, duty) == rule.forbids(second + sequel, duty)
  })))
}

pub data DrawnPast { is_fresh: Bool, days: List<Duty> }

// Writes the days as `next` does, with a space before them unless there are none.
pub fn DrawnPast.spell(self, file: RulesFile) -> Text {
  var words = @days.map(duty => file.names[duty])
  if @is_fresh { words.insert(0, "fresh") }
  drawn_crew.joined(words).map(stretch => " {stretch}").join(",")
}

pub fn worked(member: DrawnMember, is_fresh: Bool) -> DrawnPast {
  DrawnPast { is_fresh, days: member.past + member.slots.map(slot => slot[0]) }
}

// Without "fresh", a breach is shown only if no earlier days would excuse it.
fn DrawnPast.shows_breach(self, file: RulesFile, rule: DrawnRule, days_ago: Size) -> Bool {
  day = @days.size - days_ago
  rule.forbids(@days[..day], @days[day])
    and (@is_fresh or file.all_duties().all(duty => {
      rule.forbids(List.filled(3, duty) + @days[..day], @days[day])
    }))
}

pub fn makes_up_breach(file: RulesFile, whole: DrawnPast, kept: DrawnPast) -> Bool {
  file.rules.any(rule => any days_ago in 1..kept.days.size + 1 {
    kept.shows_breach(file, rule, days_ago) and not whole.shows_breach(file, rule, days_ago)
  })
}

// Returns rules and a month in which "fresh" before the last 28 days would make up a breach.
pub fn draw_misread(edit rng: Rng) -> (RulesFile, DrawnMember) {
  draw_until(
    () => draw_with_rules(edit rng),
    ((file, member)) => {
      whole = worked(member, true)
      makes_up_breach(file, whole, DrawnPast { is_fresh: true, days: whole.days.last_items(28) })
    },
  )
}

pub fn new_past(file: RulesFile, whole: DrawnPast, needs_fresh: fn([Duty]) -> Bool) -> DrawnPast {
  for count in 28..whole.days.size {
    days = whole.days.last_items(count)
    if not are_judged_alike(file, whole.days, days) { continue }
    kept = DrawnPast { is_fresh: needs_fresh(days), days }
    if not makes_up_breach(file, whole, kept) { return kept }
  }

  whole
}

// Returns a line for each rule that one of the last `day_count` days broke.
pub fn DrawnPast.warnings(self, file: RulesFile, name: Str, day_count: Size) -> Text {
  var lines = ""
  start = @days.size - day_count
  for rule in file.rules {
    broken =
      List.filled_by(day_count, day => rule.forbids(@days[..start + day], @days[start + day]))
    if broken.find(true) is some(day) {
      lines.add("warning: {name} broke {rule.citation} on day {day + 1}\n")
    }
  }

  lines
}

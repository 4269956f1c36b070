// Random rules files, and what their lines mean to the writer. This calls none of the program's
// functions, and reads a "between" line as one rule.
import random { Rng }
import ./model
import ./rules { Duties, Duty, FollowUp, Rule, Run }

pub data Between { first: Duties, second: Duties, days: Int, owed: Duties }
pub type Meaning = plain(Rule) | between(Between)
pub data DrawnRule { meaning: Meaning, citation: Text }

pub data RulesFile {
  names: List<Text>,
  group: Duties,  // What "work" means.
  rules: List<DrawnRule> = [],
  lines: List<Text> = [],
}

// Returns true if the last day is on one side, too soon after the other side was left.
fn Between.is_broken_by_last(self, days: [Duty]) -> Bool {
  [(@first, @second), (@second, @first)].any(((from, to)) => {
    to.has(days[days.size - 1]) and any earlier in 0..days.size {
      from.has(days[earlier])
        and not days[earlier..].all(duty => from.has(duty))
        and days[earlier..].count(duty => @owed.has(duty)) < @days
    }
  })
}

pub fn DrawnRule.forbids(self, past: [Duty], duty: Duty) -> Bool {
  match @meaning {
    :plain(rule) => model.is_broken_on(rule, past + [duty], past.size)
    :between(between) => between.is_broken_by_last(past + [duty])
  }
}

pub fn RulesFile.all_duties(self) -> Duties { List.filled_by(@names.size, duty => duty) }

// For a test of something that few drawn cases have.
pub fn draw_until<T>(draw: fn() -> T, fits: fn(T) -> Bool) -> T {
  loop {
    drawn = draw()
    if fits(drawn) { return drawn }
  }
}

// Returns one or two of these duties, in order.
pub fn some_of(edit rng: Rng, duties: Duties) -> Duties {
  rng.sample(duties, if duties.size > 1 and rng.chance(0.4) { 2 } else { 1 }).sorted()
}

fn RulesFile.all_but(self, duties: Duties) -> Duties {
  @all_duties().filter(duty => not duties.has(duty))
}

// Returns one of the ways to write these duties.
pub fn RulesFile.spell(self, edit rng: Rng, duties: Duties) -> Text {
  if duties == @group and rng.chance(0.7) { return "work" }
  var names = duties.map(duty => @names[duty])
  rng.shuffle(edit names)
  names.join(" or ")
}

fn RulesFile.draw_limit(self, edit rng: Rng) -> (Meaning, Text) {
  run = Run { duties: some_of(edit rng, @all_duties()), days: 1 + rng.below(3) }
  ending = "{run.days} {@spell(edit rng, run.duties)} in a row"
  if rng.chance(0.5) { return (:plain(:at_most(run)), "at most {ending}") }
  (:plain(:at_least(run)), "at least {ending}")
}

fn RulesFile.draw_after(self, edit rng: Rng) -> (Meaning, Text) {
  run = Run { duties: some_of(edit rng, @all_duties()), days: 1 + rng.below(2) }
  days = 1 + rng.below(3)
  owed = some_of(edit rng, @all_duties())
  count = if run.days == 1 and rng.chance(0.7) { "" } else { "{run.days} " }
  var text = "after {count}{@spell(edit rng, run.duties)}, take {days} {@spell(edit rng, owed)}"
  var held_back = @all_but(owed)
  if rng.chance(0.6) {
    held_back = some_of(edit rng, held_back)
    text.add(" before {@spell(edit rng, held_back)}")
  }

  (:plain(:follow_up(FollowUp { run, days, owed, held_back })), text)
}

fn RulesFile.draw_between(self, edit rng: Rng) -> (Meaning, Text) {
  days = 1 + rng.below(3)
  owed = some_of(edit rng, @all_duties())
  first = some_of(edit rng, @all_but(owed))
  second = some_of(edit rng, @all_but(owed))
  if first.any(duty => second.has(duty)) { return @draw_between(edit rng) }  // It would be refused.
  sides = "{@spell(edit rng, first)} and {@spell(edit rng, second)}"
  (
    :between(Between { first, second, days, owed }),
    "between {sides} take {days} {@spell(edit rng, owed)}",
  )
}

// Returns a file with three to six duties, and one to four rules.
pub fn RulesFile.draw(edit rng: Rng) -> RulesFile {
  pool: List<Text> = ["day", "night", "travel", "rest", "on-call", "leave"]
  var file = RulesFile { names: rng.sample(pool, 3 + rng.below(4)), group: [] }
  group = some_of(edit rng, file.all_duties())
  file.lines = ["duties {file.names.join(" ")}", "work means {file.spell(edit rng, group)}"]
  file.group = group
  for _ in 0..1 + rng.below(4) {
    if rng.chance(0.3) { file.lines.append(["", "# at most 1 work in a row"]) }
    (meaning, text) = match rng.below(3) {
      0 => file.draw_limit(edit rng)
      1 => file.draw_after(edit rng)
      else => file.draw_between(edit rng)
    }

    line = if rng.chance(0.2) { text.upper_ascii() } else { text }
    file.lines.push(if rng.chance(0.2) { " {line}  # why" } else { line })
    file.rules.push(DrawnRule { meaning, citation: "line {file.lines.size} ({line})" })
  }

  file
}

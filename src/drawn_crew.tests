// Random roster files with needs, and what `fill` should print for each, found by trying every
// roster for each person in turn. This calls none of the program's functions.
import random { Rng }
import ./drawn_roster { DrawnMember, can_go_on, for_ever, names }
import ./drawn_rules { RulesFile, some_of }
import ./rules { Duties, Duty }

// Its days are counted from 1, and include the last.
data DrawnNeed { people: Int, duties: Duties, first: Int, last: Int, has_on: Bool }

pub type DrawnCrew {
  file: RulesFile,
  members: List<DrawnMember>,
  needs: List<DrawnNeed>,
  preferred: Duties,
}

pub fn DrawnCrew.draw(edit rng: Rng, file: RulesFile, members: [DrawnMember]) -> DrawnCrew {
  longest = members.map(member => member.slots.size).max() else 0
  needs = List.filled_by(rng.below(5), _ => {
    has_on = longest > 0 and rng.chance(0.5)
    first = if has_on { 1 + rng.below(longest) } else { 1 }
    last = if has_on { first + rng.below(longest + 1 - first) } else { longest }
    duties = some_of(edit rng, file.all_duties())
    DrawnNeed { people: 1 + rng.below(3), duties, first, last, has_on }
  })

  DrawnCrew { file, members, needs, preferred: some_of(edit rng, file.all_duties()) }
}

// Writes the roster file. Each kind of line keeps its order, but the kinds are mixed up.
pub fn DrawnCrew.spell(self, edit rng: Rng) -> Text {
  var kinds: List<List<Text>> = [
    ["prefer {@file.spell(edit rng, @preferred)}"],
    @needs.map(need => {
      on = if need.has_on { " on {need.first}-{need.last}" } else { "" }
      "need {need.people} {@file.spell(edit rng, need.duties)}{on}"
    }),
    List.filled_by(@members.size, at => "M{at}: fresh, {@members[at].spell(edit rng, @file)}"),
  ]

  var text = ""
  while kinds.any(lines => not lines.is_empty()) {
    line = kinds[rng.below(3)].pop() else continue
    text = line + (if rng.chance(0.2) { "  # note: why\n" } else { "\n" }) + text
  }

  text
}

fn DrawnNeed.heads(self, filled: [List<Duty>?], day: Int) -> Int {
  filled.count(days => days is some(roster) and day <= roster.size and @duties.has(roster[day - 1]))
}

fn DrawnCrew.places_short(self, filled: [List<Duty>?]) -> Int {
  var places = 0
  for need in @needs {
    for day in need.first..=need.last { places += max(0, need.people - need.heads(filled, day)) }
  }

  places
}

fn DrawnCrew.is_dead_end(self, member: DrawnMember, roster: [Duty]) -> Bool {
  not can_go_on(@file, member.past + roster, for_ever)
}

// Returns each member's days, or none for one who can't be completed.
fn DrawnCrew.filled(self) -> List<List<Duty>?> {
  var filled = List<List<Duty>?>.filled(@members.size, none)
  loop {
    before = copy filled
    for at, member in @members {
      ranked = member.rosters(@file.rules, member.slots.size)
        .map(roster => {
          filled[at] = roster
          (@places_short(filled), -roster.count(duty => @preferred.has(duty)), copy roster)
        })
        .sorted()
        .map(entry => copy entry.2)
      filled[at] =
        ranked.first_where(roster => not @is_dead_end(member, roster)) else ranked.first()
    }

    if filled == before { return filled }
  }
}

fn range_text(first: Int, last: Int) -> Text {
  if first == last { "{last}" } else { "{first}-{last}" }
}

pub fn joined(days: [Text]) -> List<Text> {
  days
    .chunks_by(day => day)
    .map(same => (if same.size > 1 { "{same.size} " } else { "" }) + same[0])
}

fn DrawnCrew.member_line(self, at: Size, filled: List<Duty>?) -> Text {
  member = @members[at]
  past = joined(["fresh"] + member.past.map(duty => @file.names[duty]))
  var parts: List<Text> = ["M{at}:", past.join(", "), "|"]
  if filled is some(roster) {
    parts.push(joined(roster.map(duty => @file.names[duty])).join(", "))
    if @is_dead_end(member, roster) { parts.push("# leads to a dead end") }
  } else {
    written =
      member.slots.map(slot => if slot == @file.all_duties() { "?" } else { names(@file, slot) })
    var day = 1
    while not member.rosters(@file.rules, day).is_empty() { day += 1 }
    parts.append([joined(written).join(", "), "# can't be completed: day {day}"])
  }

  parts.filter(part => not part.is_empty()).join(" ")
}

// Returns what `fill` should print, and its exit code.
pub fn DrawnCrew.answer(self) -> (List<Text>, Int) {
  filled = @filled()
  var lines: List<Text> = ["prefer {names(@file, @preferred)}"], shortages = List<Text>()
  for need in @needs {
    wanted = "{need.people} {names(@file, need.duties)}"
    on = if need.has_on { " on {range_text(need.first, need.last)}" } else { "" }
    lines.push("need {wanted}{on}")
    days = List.filled_by(need.last + 1 - need.first, offset => need.first + offset)
    for same in days.chunks_by(day => need.heads(filled, day)) {
      heads = need.heads(filled, same[0])
      range = range_text(same[0], same[same.size - 1])
      if heads < need.people { shortages.push("# Short on {range}: {heads} of {wanted}") }
    }
  }

  for at, days in filled { lines.push(@member_line(at, days)) }
  (lines + shortages, Int(filled.any(days => days is none) or @places_short(filled) > 0))
}

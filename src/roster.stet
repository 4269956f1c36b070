// Reads a roster file, which has a line for each crew member, and may say how to fill it:
//
//     prefer rest
//     need 1 day or night on 8-14
//     Anil: 7 rest, travel, 3 night | 4 ?, travel, 2 rest
import unicode
import ./carry_over { Past }
import ./day_range { DayRange }
import ./manning { Need, People, max_people }
import ./person_names { Names }
import ./rulebook { Rulebook }
import ./rules { Days, Duties }
import ./words { Line, Mistake, Words }

pub const max_days_on_a_side = 10_000

pub data Member {
  line: Int,
  name: Text,
  past: Past,
  slots: List<Duties>,  // The duties that each day of the roster could be given.
}

pub data RosterFile {
  crew: List<Member>,
  needs: List<Need>,
  preferred: Duties?,  // What spare people take.
}

// Returns how many days the longest roster has.
pub fn longest(crew: [Member]) -> Size {
  claim every member in crew { member.slots.size <= result }
  claim result == 0 or any member in crew { member.slots.size == result }

  crew.map(member => member.slots.size).max() else 0
}

pub fn parse(book: Rulebook, text: Str) -> RosterFile {
  // No line is skipped.
  claim if succeeds {
    result.crew.size + result.needs.size + Int(result.preferred is not none)
      == words.lines(text).size
  }

  // The limit is spelled out to pin it, so that a slip in the constant fails the proof.
  claim if succeeds {
    every member in result.crew {
      member.past.days.size <= 10_000 and member.slots.size <= 10_000
    }
  }

  claim if succeeds {
    every member in result.crew {
      every rule in book.rules {
        member.past.settles(rule) and member.past.is_enough_for(rule)
      }
    }
  }

  var file = RosterFile { crew: [], needs: [], preferred: none }, names = Names()
  for line in words.lines(text) {
    if line.text.has(':') {
      file.crew.push(read_new_member(book, line, edit names))
    } else {
      file.read_manning_line(book, line)
    }
  }

  demand_rostered_days(file.needs, longest(file.crew))
  if file.crew.is_empty() {
    fail Mistake { line: none, message: "there's nobody on the roster" }
  }

  file
}

// Reads a "need" or a "prefer" line.
fn RosterFile.read_manning_line(edit self, book: Rulebook, line: Line) {
  var words_left = Words(line.number, line.text)
  if words_left.accept("need") {
    @needs.push(read_need(book, edit words_left))
  } else if words_left.accept("prefer") {
    if @preferred is not none { fail words_left.mistake(`there's already a "prefer" line`) }
    @preferred = book.read_duties(edit words_left)
  } else {
    fail wrong_shape(line)
  }

  words_left.demand_end()
}

fn demand_rostered_days(needs: [Need], day_count: Size) {
  for need in needs {
    if need.on is some(days) and days.end > day_count {
      day = max(days.first, day_count) + 1
      fail Mistake { line: need.line, message: "day {day} is in nobody's roster" }
    }
  }
}

// need 1 day or night on 8-14
fn read_need(book: Rulebook, edit line: Words) -> Need {
  unclear = line.expected("a number of people from 1 to {max_people.with_commas()}")
  number = line.peek()?.to_int() else fail unclear
  people = People.of(number) else fail unclear
  line.skip()
  duties = book.read_duties(edit line)
  on = if line.accept("on") { read_range(edit line) } else { none }
  Need { line: line.number, people, duties, on }
}

fn read_range(edit line: Words) -> DayRange {
  limit = max_days_on_a_side.with_commas()
  unclear = line.expected("a day from 1 to {limit}, or a range such as 8-14")
  (from, to) = (line.peek() else "").cut('-')
  first = day_number(from) else fail unclear
  last = day_number(to else from) else fail unclear
  if last < first { fail line.mistake("the range {first}-{last} goes backward") }
  line.skip()
  DayRange { first: first - 1, end: last }
}

fn day_number(digits: Str) -> Int? {
  day = try digits.parse_digits(10)
  if 1 <= day <= max_days_on_a_side { day } else { none }
}

fn wrong_shape(line: Line) -> Mistake {
  Mistake { line: line.number, message: `expected "NAME: DAYS BEFORE | DAYS TO PLAN"` }
}

// A second line would start from its own past, and could drop what the first one leaves owed.
fn read_new_member(book: Rulebook, line: Line, edit names: Names) -> Member {
  member = read_member(book, line)
  if not names.add(member.name) {
    fail Mistake { line: line.number, message: "{member.name} already has a line" }
  }

  member
}

fn read_member(book: Rulebook, line: Line) -> Member {
  (name, some(days)) = line.text.cut(':') else fail wrong_shape(line)
  (before, some(planned)) = days.cut('|') else fail wrong_shape(line)
  if person_names.is_blank(name) { fail wrong_shape(line) }

  // A comma counts as a space, so "day 14, travel" would be read as 14 days of travel.
  if words.has_number_before_comma(before) or words.has_number_before_comma(planned) {
    fail Mistake { line: line.number, message: "a number goes before its duty" }
  }

  Member {
    line: line.number,
    name: unicode.trim(name),
    past: read_past(book, Words(line.number, before)),
    slots: read_slots(book, Words(line.number, planned)),
  }
}

fn read_past(book: Rulebook, take line: Words) -> Past {
  claim if succeeds { result.days.size <= max_days_on_a_side }
  claim if succeeds {
    every rule in book.rules { result.settles(rule) and result.is_enough_for(rule) }
  }

  var past = Past { is_from_fresh: line.accept("fresh"), days: [] }
  while line.peek() is not none {
    days = read_count(edit line, past.days.size, "before")
    unclear = line.expected("a single duty for each day before the |")
    if line.peek() == "?" { fail unclear }
    [duty] = book.read_name(edit line) else fail unclear
    past.days.grow_by(days, duty)
  }

  if book.written.first_where(rule => rule.parts.any(part => not past.settles(part)))
      is some(rule) {
    fail line.mistake(
      "the days before the | don't go back far enough for the rule on {rule.cite()}. "
        + `List earlier days, or begin with "fresh" if nothing was owed or under way before them`
    )
  }

  past
}

fn read_slots(book: Rulebook, take line: Words) -> List<Duties> {
  claim if succeeds { result.size <= max_days_on_a_side }

  var slots = List<Duties>()
  while line.peek() is not none {
    days = read_count(edit line, slots.size, "after")
    slots.grow_by(
      days,
      if line.accept("?") { book.all_duties() } else { book.read_duties(edit line) },
    )
  }

  slots
}

// Reads how many days come next, on a side of the | that has `listed` days so far.
fn read_count(edit line: Words, listed: Size, side: Str) -> Days {
  if line.days_or_one() is some(days) and listed + days <= max_days_on_a_side { return days }
  limit = max_days_on_a_side.with_commas()
  fail line.mistake("a crew member may have up to {limit} days {side} the |")
}

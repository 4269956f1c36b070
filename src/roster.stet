// Reads a roster file, which has a line for each crew member:
//
//     Anil: 7 rest, travel, 3 night | 4 ?, travel, 2 rest
import unicode
import ./carry_over { Past }
import ./rulebook { Rulebook }
import ./rules { Days, Duties }
import ./words { Line, Mistake, Words }

const max_days_on_a_side = 10_000

pub data Member {
  name: Text,
  past: Past,
  slots: List<Duties>,  // The duties that each day of the roster could be given.
}

pub fn parse(book: Rulebook, text: Str) -> List<Member> {
  claim if succeeds { result.size == words.lines(text).size }  // No line is skipped.
  claim if succeeds {
    every member in result {
      member.past.days.size <= 10_000 and member.slots.size <= 10_000
    }
  }

  claim if succeeds {
    every member in result {
      every rule in book.rules { member.past.is_enough_for(rule) }
    }
  }

  var crew = List<Member>(), names = Set<Text>()
  for line in words.lines(text) {
    member = read_member(book, line)

    // A second line would start from its own past, and could drop what the first one leaves owed.
    if not names.add(name_key(member.name)) {
      fail Mistake { line: line.number, message: "{member.name} already has a line" }
    }

    crew.push(member)
  }

  if crew.is_empty() {
    fail Mistake { line: none, message: "there's nobody on the roster" }
  }

  crew
}

// Two names are the same if they have the same words, whatever their case.
fn name_key(name: Str) -> Text {
  visible = unicode.split_where(name, unicode.is_default_ignorable).join("")
  unicode.name_key(unicode.words(visible.replace(",", " ")).join(" "))
}

fn read_member(book: Rulebook, line: Line) -> Member {
  wrong_shape = Mistake {
    line: line.number,
    message: `expected "NAME: DAYS BEFORE | DAYS TO PLAN"`,
  }

  (name, some(days)) = line.text.cut(':') else fail wrong_shape
  (before, some(planned)) = days.cut('|') else fail wrong_shape
  if name.is_empty() { fail wrong_shape }
  Member {
    name: unicode.trim(name),
    past: read_past(book, Words(line.number, before)),
    slots: read_slots(book, Words(line.number, planned)),
  }
}

fn read_past(book: Rulebook, take line: Words) -> Past {
  claim if succeeds { result.days.size <= max_days_on_a_side }
  claim if succeeds {
    every rule in book.rules { result.is_enough_for(rule) }
  }

  var past = Past { is_from_fresh: line.accept("fresh"), days: [] }
  while line.peek() is not none {
    days = read_count(edit line, past.days.size, "before")
    unclear = line.expected("a single duty for each day before the |")
    if line.peek() == "?" { fail unclear }
    [duty] = book.read_name(edit line) else fail unclear
    past.days.grow_by(days, duty)
  }

  if book.written.first_where(rule => rule.parts.any(part => not past.settles(part)))
      is some(rule) {
    fail line.mistake(
      "the days before the | don't go back far enough for the rule on {rule.cite()}. "
        + `List earlier days, or begin with "fresh" if nothing was owed or under way before them`
    )
  }

  past
}

fn read_slots(book: Rulebook, take line: Words) -> List<Duties> {
  claim if succeeds { result.size <= max_days_on_a_side }

  var slots = List<Duties>()
  while line.peek() is not none {
    days = read_count(edit line, slots.size, "after")
    slots.grow_by(
      days,
      if line.accept("?") { book.all_duties() } else { book.read_duties(edit line) },
    )
  }

  slots
}

// Reads how many days come next, on a side of the | that has `listed` days so far.
fn read_count(edit line: Words, listed: Size, side: Str) -> Days {
  if line.days_or_one() is some(days) and listed + days <= max_days_on_a_side { return days }
  limit = max_days_on_a_side.with_commas()
  fail line.mistake("a crew member may have up to {limit} days {side} the |")
}

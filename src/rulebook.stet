// Reads a rules file. README.md describes its language.
import unicode
import ./rules { Duties, FollowUp, Rule, Run, max_days }
import ./words { Line, Mistake, Words }

// A rule as its writer sees it. A "between" line has a part for each direction, and others have
// one.
pub data WrittenRule { line: Line, parts: List<Rule> }

// Returns the rule's line number and its words, for a message.
pub fn WrittenRule.cite(self) -> Text {
  "line {@line.number} ({@line.text.words().list().join(" ")})"
}

pub spec fn parts_of(written: [WrittenRule]) -> [Rule] { written.flat_map(rule => rule.parts) }

pub type Rulebook {
  pub readonly duties: List<Text> = [],
  pub readonly written: List<WrittenRule> = [],
  pub readonly rules: List<Rule> = [],
  names: Map<Text, Duties> = Map(),  // Each duty and each group.
}
  // The rules that are compiled are just those that the messages cite.
  claim @rules == parts_of(@written)

const keywords: List<Text> = [
  "after", "and", "at", "before", "between", "duties", "fresh", "in", "means", "or", "take",
]

pub fn parse(text: Str) -> Rulebook {
  var book = Rulebook {}
  for line in words.lines(text) {
    var words_left = Words(line.number, line.text)
    parts = book.read_line(edit words_left)
    if not parts.is_empty() { book.add(WrittenRule { line, parts }) }
    words_left.demand_end()
  }

  if book.duties.is_empty() {
    fail Mistake { line: none, message: "there's no \"duties\" line" }
  }

  book
}

fn Rulebook.add(edit self, take rule: WrittenRule) {
  @rules.extend(rule.parts)
  @written.push(rule)
}

pub fn Rulebook.all_duties(self) -> Duties { List.filled_by(@duties.size, duty => duty) }

pub fn Rulebook.names_of(self, duties: Duties) -> Text {
  duties.map(duty => @duties[duty]).join(" or ")
}

// Words one day of a roster, which is blank if it could have any duty.
pub fn Rulebook.as_written(self, slot: Duties) -> Text {
  if slot.size == @duties.size { "?" } else { @names_of(slot) }
}

// Reads the name of one duty or one group.
pub fn Rulebook.read_name(self, edit line: Words) -> Duties {
  duties =
    @names.get(line.peek() else "") else fail line.expected("one of {@names.keys().join(", ")}")
  line.skip()
  duties
}

// Returns the rules that a line states. A line that defines names states none.
fn Rulebook.read_line(edit self, edit line: Words) -> List<Rule> {
  if @duties.is_empty() {
    @read_duty_list(edit line)
    return []
  }

  if line.accept("at") { return [@read_run_limit(edit line)] }
  if line.accept("after") { return [@read_after(edit line)] }
  if line.accept("between") { return @read_between(edit line) }
  @read_group(edit line)
  []
}

// duties day night travel rest
fn Rulebook.read_duty_list(edit self, edit line: Words) {
  line.demand("duties")
  loop {
    name = @read_new_name(edit line)
    @names[name] = [@duties.size]
    @duties.push(name)
    if line.peek() is none { return }
  }
}

// offshore means day or night
fn Rulebook.read_group(edit self, edit line: Words) {
  var ahead = copy line
  ahead.skip()
  if not ahead.accept("means") {
    fail line.expected(`"at most", "at least", "after", "between" or "NAME means"`)
  }

  name = @read_new_name(edit line)
  line.demand("means")
  @names[name] = @read_duties(edit line)
}

// at most 14 offshore in a row
fn Rulebook.read_run_limit(self, edit line: Words) -> Rule {
  is_upper = line.accept("most")
  if not is_upper and not line.accept("least") { fail line.expected(`"most" or "least"`) }
  days = line.days() else fail too_large(line)
  run = Run { days, duties: @read_duties(edit line) }
  line.demand("in a row")
  if is_upper { :at_most(run) } else { :at_least(run) }
}

// after 3 night take 2 rest before offshore
fn Rulebook.read_after(self, edit line: Words) -> Rule {
  run_days = line.days_or_one() else fail too_large(line)
  run = Run { days: run_days, duties: @read_duties(edit line) }
  line.demand("take")
  days = line.days() else fail too_large(line)
  owed = @read_duties(edit line)
  held_back = if line.accept("before") { @read_duties(edit line) } else { @all_but(owed) }
  @follow_up(line, FollowUp { run, days, owed, held_back })
}

// between offshore and rest take 1 travel
fn Rulebook.read_between(self, edit line: Words) -> List<Rule> {
  first = @read_duties(edit line)
  line.demand("and")
  second = @read_duties(edit line)
  line.demand("take")
  days = line.days() else fail too_large(line)
  owed = @read_duties(edit line)

  // Nothing is owed until a run of one side ends, so such a duty could be reached for free.
  if first.first_where(duty => second.has(duty)) is some(duty) {
    fail line.mistake("{@duties[duty]} is on both sides")
  }

  [
    @follow_up(line, FollowUp {
      run: Run { duties: first, days: 1 },
      days,
      owed,
      held_back: second,
    }),
    @follow_up(line, FollowUp {
      run: Run { duties: second, days: 1 },
      days,
      owed,
      held_back: first,
    }),
  ]
}

fn too_large(line: Words) -> Mistake {
  line.mistake("a number in a rule may be up to {max_days.with_commas()}")
}

fn Rulebook.follow_up(self, line: Words, follow_up: FollowUp) -> Rule {
  if follow_up.owed.first_where(duty => follow_up.held_back.has(duty)) is some(duty) {
    fail line.mistake("{@duties[duty]} would have to be taken before itself")
  }

  :follow_up(follow_up)
}

// day or night
pub fn Rulebook.read_duties(self, edit line: Words) -> Duties {
  var duties = @read_name(edit line)
  while line.accept("or") { duties.append(@read_name(edit line)) }
  duties.sort()
  duties.dedup()
  duties
}

fn Rulebook.read_new_name(self, edit line: Words) -> Text {
  name: Text = line.peek() else ""
  if not is_name(name) { fail line.expected("a name, which begins with a letter") }
  if keywords.has(name) {
    fail line.mistake("\"{name}\" is a word of the rules, so it can't be a name")
  }

  if @names.has(name) { fail line.mistake("\"{name}\" is already defined") }
  line.skip()
  name
}

fn is_name(word: Str) -> Bool {
  first = word.chars.first() else return false
  unicode.is_letter(first)
    and word.chars.all(c => unicode.is_letter(c) or c is '0'..='9' | '-' | '_')
}

fn Rulebook.all_but(self, excluded: Duties) -> Duties {
  @all_duties().filter(duty => not excluded.has(duty))
}

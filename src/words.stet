// Reads a line of a rules file or a roster, a word at a time. Case doesn't matter, a comma counts
// as a space, and # begins a comment.
import unicode
import ./rules { Days }

pub data Mistake { line: Int?, message: Text }

pub data Line { number: Int, text: Text }

// Word processors start a new line at these, though text editors don't give it a new number.
fn is_soft_break(c: Char) -> Bool { c is '\u{b}' | '\u{c}' | '\u{85}' | '\u{2028}' | '\u{2029}' }

// Returns the lines that say something, without their comments. Every kind of line break has to end
// a line, or a comment could swallow the rules that follow it.
pub fn lines(text: Str) -> List<Line> {
  var found = List<Line>()
  for index, numbered in text.replace("\r\n", "\n").replace("\r", "\n").lines() {
    for line in unicode.split_where(numbered, is_soft_break) {
      content = unicode.trim(line.cut('#').0)
      if not content.is_empty() { found.push(Line { number: index + 1, text: content }) }
    }
  }

  found
}

// What a word is, where a number could go. A number may have a sign.
type Numeral =
  | whole(Int)
  | too_high  // A whole number that's above any Int.
  | too_low   // One that's below any.
  | mistyped  // It only begins as a number does, like "3x" or "1.5".
  | other_word

fn numeral(word: Str) -> Numeral {
  if word.get(0) is not some('0'..='9' | '-' | '+') { return :other_word }
  number = word.parse_int() catch problem {
    if problem is :malformed { return :mistyped }
    return if word.starts_with("-") { :too_low } else { :too_high }
  }

  :whole(number)
}

pub fn has_number_before_comma(text: Str) -> Bool {
  (before_last, some(_)) = text.cut_last(',') else return false
  before_last.split(',').any(item => {
    (_, last_word) = unicode.split_suffix_where(unicode.trim(item), c => not c.is_space())
    numeral(last_word) is :whole(_) | :too_high | :too_low
  })
}

// A line that's being read, with its number in the file.
pub type Words { pub readonly number: Int, words: List<Text>, at: Size = 0 }

pub fn Words.new(number: Int, text: Str) -> Words {
  Words { number, words: text.replace(",", " ").words().map(word => unicode.lower(word)) }
}

pub fn Words.peek(self) -> Str? { @words.get(@at) }

pub fn Words.skip(edit self) { @at += 1 }

pub fn Words.mistake(self, message: Str) -> Mistake { Mistake { line: @number, message } }

pub fn Words.expected(self, what: Str) -> Mistake {
  found = if @peek() is some(word) { "found \"{word}\"" } else { "nothing follows" }
  @mistake("expected {what}, but {found}")
}

// Passes over `word` if it comes next, and returns whether it did.
pub fn Words.accept(edit self, word: Str) -> Bool {
  if @peek() != word { return false }
  @skip()
  true
}

pub fn Words.demand(edit self, phrase: Str) {
  for word in phrase.words() {
    if not @accept(word) { fail @expected("\"{phrase}\"") }
  }
}

pub fn Words.demand_end(self) {
  if @peek() is not none { fail @expected("the end of the line") }
}

// Returns none if the number is too large for Days, since rules and rosters word that differently.
pub fn Words.days(edit self) -> Days? {
  number = match numeral(@peek() else "") {
    :whole(value) => value
    :too_high => return none
    :too_low | :mistyped | :other_word => fail @expected("a number of days")
  }

  if number < 1 { fail @expected("at least 1 day") }
  @skip()
  Days.of(number)
}

// Reads a number of days that may be left out, and then means 1.
pub fn Words.days_or_one(edit self) -> Days? {
  if numeral(@peek() else "") is :other_word { 1 } else { @days() }
}

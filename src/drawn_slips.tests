// Random slips in typing or pasting a file. This calls none of the program's functions.
import random { Rng }

// Puts a word that means nothing on a line of its own, or among a line's words. Returns that line's
// number.
pub fn add_stray_word(edit rng: Rng, edit lines: List<Text>) -> Int {
  index = rng.below(lines.size + 1)
  if index == lines.size or rng.chance(0.2) { lines.insert(index, "") }
  var words: List<Text> = lines[index].cut('#').0.words().map(word => "{word}")
  first = if lines[index].has(':') { 1 } else { 0 }  // Any word can be part of a member's name.
  words.insert(first + rng.below(words.size + 1 - first), "oops!")
  lines[index] = words.join(" ")
  index + 1
}

// Returns a name as it might be pasted, and the part of it that tells it from another.
pub fn draw_name(edit rng: Rng) -> (Text, Text) {
  counted: List<Text> = ["a", "é", "7", "|", "?", "'", "need", "fresh"]
  ignored = " \t,\u{a0}\u{feff}\u{200b}\u{200e}\u{0}\u{1b}\u{7f}\u{fffd}\u{10fe80}".char_list()
  var name = "", spelling = ""
  for _ in 0..rng.below(7) {
    if rng.chance(0.5) {
      name.push_char(ignored[rng.below(ignored.size)])
      continue
    }

    piece = counted[rng.below(counted.size)]
    name.add(piece)
    spelling.add(piece)
  }

  (name, spelling)
}

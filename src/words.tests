import random

// Unicode's mandatory line breaks (UAX #14).
const line_ends: List<Text> = [
  "\n",
  "\r\n",
  "\r",
  "\u{b}",
  "\u{c}",
  "\u{85}",
  "\u{2028}",
  "\u{2029}",
]

test "each line is read and each comment is dropped, however the lines end" (seed: u64) {
  var rng = random.new(seed)
  var text = "", expected = List<Text>()
  for index in 0..rng.below(10) {
    if rng.chance(0.7) {
      text.add(" rule {index} ")
      expected.push("rule {index}")
    }

    if rng.chance(0.5) { text.add("# día\u{a0}{index}\t# more") }
    text.add(line_ends[rng.below(line_ends.size)])
  }

  expect lines(text).map(line => line.text) == expected
}

test "lines have the numbers that a text editor shows" {
  expect lines("a\r\n\u{c}\nb\u{2028}c\rd").map(line => line.number) == [1, 3, 3, 4]
}

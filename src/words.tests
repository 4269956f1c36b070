import random

// Unicode's mandatory line breaks (UAX #14).
const line_ends: List<Text> = [
  "\n",
  "\r\n",
  "\r",
  "\u{b}",
  "\u{c}",
  "\u{85}",
  "\u{2028}",
  "\u{2029}",
]

test "each line is read and each comment is dropped, however the lines end" (seed: u64) {
  var rng = random.new(seed)
  var text = "", expected = List<Text>()
  for index in 0..rng.below(10) {
    if rng.chance(0.7) {
      text.add(" rule {index} ")
      expected.push("rule {index}")
    }

    if rng.chance(0.5) { text.add("# día\u{a0}{index}\t# more") }
    text.add(line_ends[rng.below(line_ends.size)])
  }

  expect lines(text).map(line => line.text) == expected
}

test "lines have the numbers that a text editor shows" {
  expect lines("a\r\n\u{c}\nb\u{2028}c\rd").map(line => line.number) == [1, 3, 3, 4]
}

// Returns how the word is read as a count of days, and whether it's a number before a comma.
fn as_count(word: Str) -> (Text, Bool) {
  var line = Words(1, word)
  is_number = has_number_before_comma("{word},")
  count = line.days_or_one() catch mistake { return (mistake.message, is_number) }
  (if count is some(days) { "{days}" } else { "too many" }, is_number)
}

test as_count {
  "14"                    => ("14", true)
  "+3"                    => ("3", true)
  "-3"                    => (`expected at least 1 day, but found "-3"`, true)
  "1000001"               => ("too many", true)
  "99999999999999999999"  => ("too many", true)
  "-99999999999999999999" => (`expected a number of days, but found "-99999999999999999999"`, true)
  "3x"                    => (`expected a number of days, but found "3x"`, false)
  "-"                     => (`expected a number of days, but found "-"`, false)
  "shift2"                => ("1", false)
  ""                      => ("1", false)
}

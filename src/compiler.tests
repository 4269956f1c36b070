import ./rulebook

test "a day of rest for each night takes little memory to compile" {
  var text = "duties day night rest\nat most 14 night in a row\n"
  for nights in 1..=14 {
    text.add("after {nights} night take {nights} rest before day\n")
  }

  // One state has nothing owed. The others have a debt of 1 to 14 days, and a run.
  expect compile(rulebook.parse(text).rules, 3, [[]]).rows.size == 106
}

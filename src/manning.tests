const day: Duty = 0
const night: Duty = 1
const rest: Duty = 2

// Two are needed on days or nights for all six days, and one on nights for the second to the
// fourth.
fn manned_by(rosters: [List<Duty>]) -> Manning {
  needs = [
    Need { line: 1, people: 2, duties: [day, night], on: none },
    Need { line: 2, people: 1, duties: [night], on: DayRange { first: 1, end: 4 } },
  ]

  var manning = Manning(needs, 6, rosters.size)
  for member, roster in rosters { _ = manning.assign(member, roster) }
  manning
}

fn short(first: Size, end: Size, heads: Int) -> Shortage {
  Shortage { days: DayRange { first, end }, heads }
}

test "with nobody filled, each need is short on all of its days" {
  expect manned_by([[], []]).shortages() == [[short(0, 6, 0)], [short(1, 4, 0)]]
}

test "a person counts toward every need that their duty fits, and none after their roster" {
  expect manned_by([[night, night, night], [day, day, rest, day]]).shortages()
    == [[short(2, 4, 1), short(4, 6, 0)], [short(3, 4, 0)]]
}

test "shortages with a full day between them aren't joined" {
  expect manned_by([[day, day, night, day]]).shortages()[1] == [short(1, 2, 0), short(3, 4, 0)]
}

test "new days take the place of a member's old ones" {
  var manning = manned_by([[night, night, night, night], [day]])
  expect manning.assign(0, [rest, night]) == [night, night, night, night]
  expect manning == manned_by([[rest, night], [day]])
}

test "one more person fills one place of each need that's short, however short it is" {
  expect manned_by([[day, day, night], [day, day]]).openings(3)
    == [[0, 0, 0], [0, 1, 0], [1, 1, 0], [1, 2, 0], [1, 1, 0], [1, 1, 0]]
}

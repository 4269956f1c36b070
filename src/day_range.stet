// Some days in a row, as in a need, a shortage or a line of a report.

// The days from `first` up to `end`, which is left out. They're counted from 0.
pub data DayRange { first: Size, end: Size }

pub fn DayRange.is_one_day(self) -> Bool { @first + 1 == @end }

// Writes the days as people count them, as in "8" or "8-14".
pub fn DayRange.day_numbers(self) -> Text {
  if @is_one_day() { "{@end}" } else { "{@first + 1}-{@end}" }
}

// The ranges have each of the days once, and in order.
pub spec fn covers(ranges: [DayRange], day_count: Int) -> Bool {
  (if ranges.is_empty() {
    day_count == 0
  } else {
    ranges[0].first == 0 and ranges[ranges.size - 1].end == day_count
  })
    and (every days in ranges { days.first < days.end <= day_count })
    and every index in 1..ranges.size { ranges[index].first == ranges[index - 1].end }
}

// Joins the days in a row that are alike.
pub fn join_alike(day_count: Size, are_alike: fn(Size, Size) -> Bool) -> List<DayRange> {
  claim covers(result, day_count)
  claim every days in result {
    every day in days.first + 1..days.end { are_alike(days.first, day) }
  }

  var ranges = List<DayRange>()
  for day in 0..day_count {
    if ranges.last() is some(days) and are_alike(days.first, day) {
      ranges[ranges.size - 1].end = day + 1
    } else {
      ranges.push(DayRange { first: day, end: day + 1 })
    }
  }

  ranges
}

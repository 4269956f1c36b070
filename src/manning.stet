// How many people the coordinator needs on each day.
import ./rules { Duties }

pub const max_people = 10_000

pub type People = Int where 1 <= it <= max_people

// The days from `first` up to `end`, which is left out. They're counted from 0.
pub data DayRange { first: Size, end: Size }

// At least this many people are needed on these duties, on each day that the need covers.
pub data Need { people: People, duties: Duties, on: DayRange? }

// How many people the coordinator needs on each day, and how many she has.
import ./rules { Duties, Duty }

pub const max_people = 10_000

pub type People = Int where 1 <= it <= max_people

// The days from `first` up to `end`, which is left out. They're counted from 0.
pub data DayRange { first: Size, end: Size }

// At least this many people are needed on these duties, on each day that the need covers.
pub data Need { people: People, duties: Duties, on: DayRange? }

// Some days in a row on which a need has the same head count, and it's too low.
pub data Shortage { days: DayRange, heads: Int }

// Everyone's days so far, and the head counts that they give.
pub type Manning {
  pub readonly needs: List<Need>,
  pub readonly day_count: Size,            // The size of the longest roster, once it's filled.
  pub readonly rosters: List<List<Duty>>,  // Someone who isn't filled has no days.
  heads: List<List<Int>>,                  // For each need, a count for each of its own days.
}

fn Need.days(self, day_count: Size) -> DayRange { @on else DayRange { first: 0, end: day_count } }

pub fn Manning.new(needs: [Need], day_count: Size, crew_size: Size) -> Manning {
  heads = needs.map(need => {
    days = need.days(day_count)
    List.filled(days.end - days.first, 0)
  })

  Manning { needs, day_count, rosters: List.filled(crew_size, List<Duty>()), heads }
}

// Gives a member these days, and returns those that they had.
pub fn Manning.assign(edit self, member: Size, take roster: List<Duty>) -> List<Duty> {
  for index, need in @needs {
    recount(edit @heads[index], need, @day_count, @rosters[member], roster)
  }

  replace(edit @rosters[member], roster)
}

// Changes a need's head counts, for someone whose days change from `before` to `after`.
fn recount(edit heads: List<Int>, need: Need, day_count: Size, before: [Duty], after: [Duty]) {
  first = need.days(day_count).first
  for offset in 0..heads.size {
    day = first + offset
    heads[offset] += Int(need.is_served_by(after, day)) - Int(need.is_served_by(before, day))
  }
}

fn Need.is_served_by(self, roster: [Duty], day: Int) -> Bool {
  roster.get(day) is some(duty) and @duties.has(duty)
}

// For each day and duty, returns how many of the places that are short one more person would fill.
pub fn Manning.openings(self, duty_count: Size) -> List<List<Int>> {
  var openings = List.filled(@day_count, List.filled(duty_count, 0))
  for index, need in @needs {
    first = need.days(@day_count).first
    for offset, heads in @heads[index] {
      if heads >= need.people { continue }
      for duty in need.duties { openings[first + offset][duty] += 1 }
    }
  }

  openings
}

// Returns each need's shortages, in order of days.
pub fn Manning.shortages(self) -> List<List<Shortage>> {
  List.filled_by(@needs.size, index => shortages_of(@needs[index], @day_count, @heads[index]))
}

fn shortages_of(need: Need, day_count: Size, head_counts: [Int]) -> List<Shortage> {
  first = need.days(day_count).first
  var shortages = List<Shortage>()
  for offset, heads in head_counts {
    if heads >= need.people { continue }
    day = first + offset
    if shortages.last() is some(last) and last.days.end == day and last.heads == heads {
      shortages[shortages.size - 1].days.end = day + 1
    } else {
      shortages.push(Shortage { days: DayRange { first: day, end: day + 1 }, heads })
    }
  }

  shortages
}

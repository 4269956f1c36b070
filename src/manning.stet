// How many people the coordinator needs on each day, and how many she has.
import ./day_range { DayRange }
import ./rules { Duties, Duty }

part proofs/manning

pub const max_people = 10_000

pub type People = Int where 1 <= it <= max_people

// At least this many people are needed on these duties, on each day that the need covers.
pub data Need { line: Int, people: People, duties: Duties, on: DayRange? }

// Some days in a row on which a need has the same head count, and it's too low.
pub data Shortage { days: DayRange, heads: Int }

// What a need means. These look only at everyone's days, and not at the counts that are kept.

pub spec fn Need.covers(self, day_count: Int, day: Int) -> Bool {
  if @on is some(days) { days.first <= day < days.end } else { 0 <= day < day_count }
}

pub spec fn Need.counts(self, roster: [Duty], day: Int) -> Bool {
  0 <= day < roster.size and @duties.has(roster[day])
}

pub spec fn Need.head_count(self, rosters: [List<Duty>], day: Int) -> Int {
  rosters.count(roster => @counts(roster, day))
}

pub spec fn Need.short_by(self, day_count: Int, rosters: [List<Duty>], day: Int) -> Int {
  if @covers(day_count, day) { max(0, @people - @head_count(rosters, day)) } else { 0 }
}

// The places that are short, summed over all needs and days.
pub spec fn places_short(needs: [Need], day_count: Int, rosters: [List<Duty>]) -> Int {
  range_list(0, day_count).sum(day => places_short_on(needs, day_count, rosters, day))
}

pub spec fn places_short_on(needs: [Need], day_count: Int, rosters: [List<Duty>], day: Int) -> Int {
  needs.sum(need => need.short_by(day_count, rosters, day))
}

// How many needs are short on the day, and would count one more person with this duty.
pub spec fn needs_helped(
  needs: [Need],
  day_count: Int,
  rosters: [List<Duty>],
  day: Int,
  duty: Duty,
) -> Int {
  needs.count(need => need.short_by(day_count, rosters, day) > 0 and need.duties.has(duty))
}

pub spec fn are_openings(
  needs: [Need],
  day_count: Int,
  rosters: [List<Duty>],
  duty_count: Size,
  openings: [List<Int>],
) -> Bool {
  openings.size == day_count and every day in 0..day_count {
    openings[day].size == duty_count and every duty in 0..duty_count {
      openings[day][duty] == needs_helped(needs, day_count, rosters, day, duty)
    }
  }
}

// Each day on which the need is short is in just one shortage, which has its head count. No other
// day is in any.
pub spec fn tells_shortages(
  need: Need,
  day_count: Int,
  rosters: [List<Duty>],
  told: [Shortage],
) -> Bool {
  (every day: Size {
    if need.short_by(day_count, rosters, day) > 0 { is_told(told, day) }
  })
    and are_true(need, day_count, rosters, told)
    and are_joined_in_order(told)
}

pub spec fn is_told(told: [Shortage], day: Int) -> Bool {
  any shortage in told { shortage.days.first <= day < shortage.days.end }
}

pub spec fn are_true(need: Need, day_count: Int, rosters: [List<Duty>], told: [Shortage]) -> Bool {
  every shortage in told {
    shortage.days.first < shortage.days.end
      and every day in shortage.days.first..shortage.days.end {
        need.short_by(day_count, rosters, day) > 0
          and need.head_count(rosters, day) == shortage.heads
      }
  }
}

pub spec fn are_joined_in_order(told: [Shortage]) -> Bool {
  every index in 1..told.size {
    gap = told[index].days.first - told[index - 1].days.end
    gap > 0 or (gap == 0 and told[index].heads != told[index - 1].heads)
  }
}

// Everyone's days so far, and the head counts that they give.
pub type Manning {
  pub readonly needs: List<Need>,
  pub readonly day_count: Size,            // The size of the longest roster, once it's filled.
  pub readonly rosters: List<List<Duty>>,  // Someone who isn't filled has no days.
  heads: List<List<Int>>,                  // For each need, a count for each of its own days.
}
  // The counts are never stale.
  claim @heads.size == @needs.size and every index in 0..@needs.size {
    are_head_counts(@needs[index], @day_count, @rosters, @heads[index])
  }

fn Need.days(self, day_count: Size) -> DayRange { @on else DayRange { first: 0, end: day_count } }

pub fn Manning.new(needs: [Need], day_count: Size, crew_size: Size) -> Manning {
  claim result.needs == needs and result.day_count == day_count
  claim result.rosters.size == crew_size and every roster in result.rosters { roster.is_empty() }

  heads = needs.map(need => {
    days = need.days(day_count)
    List.filled(days.end - days.first, 0)
  })

  Manning { needs, day_count, rosters: List.filled(crew_size, List<Duty>()), heads }
}

// Gives a member these days, and returns those that they had.
pub fn Manning.assign(edit self, member: Size, take roster: List<Duty>) -> List<Duty> {
  require member < @rosters.size
  claim @needs == old @needs and @day_count == old @day_count
  claim result == (old @rosters)[member] and @rosters == (old @rosters).with_item_at(member, roster)

  for index, need in @needs {
    recount(edit @heads[index], need, @day_count, @rosters[member], roster)
  }

  replace(edit @rosters[member], roster)
}

// Changes a need's head counts, for someone whose days change from `before` to `after`.
fn recount(edit heads: List<Int>, need: Need, day_count: Size, before: [Duty], after: [Duty]) {
  claim heads.size == old heads.size and every offset in 0..heads.size {
    day = need.days(day_count).first + offset
    heads[offset]
      == (old heads)[offset] + Int(need.counts(after, day)) - Int(need.counts(before, day))
  }

  first = need.days(day_count).first
  for offset in 0..heads.size {
    day = first + offset
    heads[offset] += Int(need.is_served_by(after, day)) - Int(need.is_served_by(before, day))
  }
}

fn Need.is_served_by(self, roster: [Duty], day: Int) -> Bool {
  roster.get(day) is some(duty) and @duties.has(duty)
}

// For each day and duty, returns how many of the places that are short one more person would fill.
pub fn Manning.openings(self, duty_count: Size) -> List<List<Int>> {
  claim are_openings(@needs, @day_count, @rosters, duty_count, result)

  var openings = List.filled(@day_count, List.filled(duty_count, 0))
  for index, need in @needs {
    first = need.days(@day_count).first
    for offset, heads in @heads[index] {
      invariant openings.size == @day_count and every day in 0..@day_count {
        openings[day].size == duty_count and every duty in 0..duty_count {
          openings[day][duty]
            == needs_helped(@needs[..index], @day_count, @rosters, day, duty) + Int(
              day < first + offset
                and need.short_by(@day_count, @rosters, day) > 0
                and need.duties.has(duty)
            )
        }
      }

      if heads < need.people { add_opening(edit openings[first + offset], need.duties) }
    }
  }

  openings
}

fn add_opening(edit places: List<Int>, duties: Duties) {
  claim places.size == old places.size
    and every duty in 0..places.size { places[duty] == (old places)[duty] + Int(duties.has(duty)) }

  for duty in 0..places.size { places[duty] += Int(duties.has(duty)) }
}

// Returns each need's shortages, in order of days.
pub fn Manning.shortages(self) -> List<List<Shortage>> {
  claim result.size == @needs.size
  claim every index, need in @needs { tells_shortages(need, @day_count, @rosters, result[index]) }

  List.filled_by(@needs.size, index => @shortages_of(index))
}

fn Manning.shortages_of(self, index: Size) -> List<Shortage> {
  require index < @needs.size
  claim tells_shortages(@needs[index], @day_count, @rosters, result)

  need = @needs[index]
  first = need.days(@day_count).first
  var shortages = List<Shortage>()
  for offset, heads in @heads[index] {
    invariant are_true(need, @day_count, @rosters, shortages) and are_joined_in_order(shortages)
    invariant every shortage in shortages { shortage.days.end <= first + offset }
    invariant every done in first..first + offset {
      if need.short_by(@day_count, @rosters, done) > 0 { is_told(shortages, done) }
    }

    if heads >= need.people { continue }
    day = first + offset
    if shortages.last() is some(last) and last.days.end == day and last.heads == heads {
      shortages[shortages.size - 1].days.end = day + 1
    } else {
      shortages.push(Shortage { days: DayRange { first: day, end: day + 1 }, heads })
    }
  }

  shortages
}

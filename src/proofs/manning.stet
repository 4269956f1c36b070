// Why the head counts can be kept up to date one person at a time.
part of manning

spec fn are_head_counts(need: Need, day_count: Size, rosters: [List<Duty>], heads: [Int]) -> Bool {
  days = need.days(day_count)
  heads.size == days.end - days.first and every offset in 0..heads.size {
    heads[offset] == need.head_count(rosters, days.first + offset)
  }
}

proof fn one_roster_changes(need: Need, rosters: [List<Duty>], member: Int, roster: List<Duty>) {
  require 0 <= member < rosters.size
  claim every day: Int {
    need.head_count(rosters.with_item_at(member, roster), day)
      == need.head_count(rosters, day)
        + Int(need.counts(roster, day))
        - Int(need.counts(rosters[member], day))
  }
}

// Filling someone who had no days takes one place off each need that their duty helps.
pub proof fn filling_takes_the_openings(
  needs: [Need],
  day_count: Int,
  rosters: [List<Duty>],
  member: Int,
  roster: List<Duty>,
  day: Size,
) {
  require 0 <= member < rosters.size and rosters[member].is_empty()
  claim places_short_on(needs, day_count, rosters.with_item_at(member, roster), day)
    == places_short_on(needs, day_count, rosters, day)
      - if day < roster.size {
        needs_helped(needs, day_count, rosters, day, roster[day])
      } else {
        0
      }

  last = needs.last() else return
  one_roster_changes(last, rosters, member, roster)
  filling_takes_the_openings(needs[..needs.size - 1], day_count, rosters, member, roster, day)
}

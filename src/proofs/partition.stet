// Why states with the same future are never separated: a duty leads both of them into a group or
// neither, so they're marked alike, and a group is only split by its marks.
part of partition

// The lists agree with each other, for a table of `count` states.
spec fn Partition.is_valid(self, count: Int) -> Bool {
  @members.size == count
    and @position.size == count
    and @group_of.size == count
    and (every at in 0..count { @members[at] < count and @position[@members[at]] == at })
    and (every state in 0..count {
      @position[state] < count and @members[@position[state]] == state
    })
    and (every state in 0..count { @group_of[state] < @groups.size })
    and every index, group in @groups {
      group.start + group.marked <= group.end <= count
        and (group.marked == 0 or @touched.has(index))
        and every state in 0..count {
          (@group_of[state] == index) == (group.start <= @position[state] < group.end)
        }
    }
}

spec fn Partition.is_marked(self, state: Int) -> Bool {
  @group_of.get(state) is some(index)
    and @groups.get(index) is some(group)
    and @position.get(state) is some(at)
    and at < group.start + group.marked
}

spec fn Partition.are_alike(self, a: Int, b: Int) -> Bool {
  @group_of.get(a) == @group_of.get(b) and @is_marked(a) == @is_marked(b)
}

spec fn Partition.splits_only_by_marks(self, before: Partition) -> Bool {
  every a in 0..before.members.size {
    every b in 0..before.members.size {
      if before.are_alike(a, b) { @are_alike(a, b) }
    }
  }
}

// Nothing is marked, and no states with the same future have been separated.
spec fn Partition.is_sound(self, lookup: Table) -> Bool {
  @is_valid(lookup.rows.size) and @touched.is_empty() and keeps_futures_together(lookup, @group_of)
}

// With each of its states, the list has all that have the same future. It has none twice.
spec fn has_whole_futures(lookup: Table, states: [State]) -> Bool {
  has_no_repeats(states)
    and (every state in states { state < lookup.rows.size })
    and every a in 0..lookup.rows.size {
      every b in 0..lookup.rows.size {
        if lookup.has_same_future(a, lookup, b) { states.has(a) == states.has(b) }
      }
    }
}

spec fn leads_into(lookup: Table, duty: Duty, state: Int, targets: [State]) -> Bool {
  lookup.cell(state, duty) is some(next) and targets.has(next)
}

proof fn group_is_whole(lookup: Table, partition: Partition, index: Int) {
  require partition.is_sound(lookup) and 0 <= index < partition.groups.size
  claim has_whole_futures(
    lookup,
    partition.members[partition.groups[index].start..partition.groups[index].end],
  )
}

proof fn same_futures_lead_together(lookup: Table, duty: Duty, targets: [State]) {
  require lookup.is_closed() and has_whole_futures(lookup, targets)
  claim every a in 0..lookup.rows.size {
    every b in 0..lookup.rows.size {
      if lookup.has_same_future(a, lookup, b) {
        leads_into(lookup, duty, a, targets) == leads_into(lookup, duty, b, targets)
      }
    }
  } by {
    same_futures_stay_same(lookup, a, lookup, b, [duty])
  }
}

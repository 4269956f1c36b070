// Groups a table's states by their future choices, with Hopcroft's algorithm. Refining every group
// in rounds would be shorter, but a limit of n days would take n rounds over the whole table.
import ./lookup { State, Table, same_futures_stay_same }
import ./rules { Duty }

part proofs/arrivals, proofs/partition

// A group's states are `members[start..end]`, and the first `marked` of them are marked.
data Group { start: Size, end: Size, marked: Size = 0 }

type Partition {
  members: List<State>,
  position: List<Size>,  // Where each state is in `members`.
  group_of: List<Size>,
  groups: List<Group>,
  touched: List<Size> = [],  // The groups that have a marked state.
}

fn Partition.new(state_count: Size) -> Partition {
  claim result.is_valid(state_count) and result.touched.is_empty()
  claim every group in result.group_of { group == 0 }

  Partition {
    members: List.filled_by(state_count, state => state),
    position: List.filled_by(state_count, state => state),
    group_of: List.filled(state_count, 0),
    groups: [Group { start: 0, end: state_count }],
  }
}

fn Partition.mark(edit self, state: State) {
  proved require @is_valid(@members.size) and not @is_marked(state)
  claim @is_valid(old @members.size) and @group_of == old @group_of
  claim every other: State {
    @is_marked(other) == (other == state or (old self).is_marked(other))
  }

  edit group = @groups[@group_of[state]]
  if group.marked == 0 { @touched.push(@group_of[state]) }
  from = @position[state]
  to = group.start + group.marked
  @members.swap(from, to)
  @position[@members[from]] = from
  @position[state] = to
  group.marked += 1
}

// Separates the marked states from the others. The smaller part of each group gets a new number.
fn Partition.split_marked(edit self) {
  proved require @is_valid(@members.size)
  claim @is_valid(old @members.size) and @touched.is_empty()
  claim @splits_only_by_marks(old self)

  while @touched.pop() is some(index) {
    Group { start, end, marked } = @groups[index]
    middle = start + marked
    front = Group { start, end: middle }
    back = Group { start: middle, end }
    (smaller, larger) = if marked <= end - middle { (front, back) } else { (back, front) }
    @groups[index] = larger
    if smaller.start == smaller.end { continue }
    spec before = @group_of
    for moved, state in @members[smaller.start..smaller.end] {
      invariant @group_of.size == before.size and every other in 0..before.size {
        @group_of[other]
          == if 0 <= @position[other] - smaller.start < moved {
            @groups.size
          } else {
            before[other]
          }
      }

      @group_of[state] = @groups.size
    }

    @groups.push(smaller)
  }
}

// One column of a table, backward. The states that lead to `s` are `sources[ends[s]..ends[s + 1]]`.
type Arrivals { ends: List<Size>, sources: List<State> }

fn Arrivals.new(lookup: Table, duty: Duty) -> Arrivals {
  proved require lookup.is_closed()
  claim result.reverses(lookup, duty)

  var ends = List<Size>.filled(lookup.rows.size + 1, 0)
  for source, row in lookup.rows {
    invariant every target in 0..ends.size {
      ends[target] == arrival_count(lookup, duty, target, source)
    }

    if row[duty] is some(target) { ends[target] += 1 }
  }

  for state in 1..ends.size {
    invariant every target in 0..state { ends[target] == block_start(lookup, duty, target + 1) }
    invariant every target in state..ends.size {
      ends[target] == arrival_count(lookup, duty, target, lookup.rows.size)
    }

    ends[state] += ends[state - 1]
  }

  var sources = List<State>.filled(ends[lookup.rows.size], 0)
  for source, row in lookup.rows {
    invariant is_filled(lookup, duty, ends, sources, source)

    target = row[duty] else continue
    proof next_source_fits(lookup, duty, ends, sources, source, target)
    ends[target] -= 1
    sources[ends[target]] = source
  }

  arrivals = Arrivals { ends, sources }
  proof filled_blocks_reverse(lookup, duty, arrivals)
  arrivals
}

fn Arrivals.at(self, state: State) -> [State] { @sources[@ends[state]..@ends[state + 1]] }

// Separates the states that the duty leads into `targets` from the others.
fn Partition.split_by(edit self, lookup: Table, duty: Duty, arrivals: Arrivals, targets: [State]) {
  proved require lookup.is_closed() and arrivals.reverses(lookup, duty)
  proved require @is_sound(lookup) and has_whole_futures(lookup, targets)
  claim @is_sound(lookup)

  for index, target in targets {
    invariant @is_valid(lookup.rows.size) and @group_of == old @group_of

    // The marked states are just those that lead into a target that's done.
    invariant every state: State {
      @is_marked(state) == leads_into(lookup, duty, state, targets[..index])
    }

    sources = arrivals.at(target)
    for at, source in sources {
      invariant every state: State {
        @is_marked(state)
          == (leads_into(lookup, duty, state, targets[..index]) or sources[..at].has(state))
      }

      @mark(source)
    }
  }

  proof same_futures_lead_together(lookup, duty, targets)
  @split_marked()
}

pub spec fn keeps_futures_together(lookup: Table, group_of: [Size]) -> Bool {
  group_of.size == lookup.rows.size and every a in 0..lookup.rows.size {
    every b in 0..lookup.rows.size {
      if lookup.has_same_future(a, lookup, b) { group_of[a] == group_of[b] }
    }
  }
}

// Returns a number for each state. Two states share one if they accept the same rosters.
pub fn groups(lookup: Table) -> List<Size> {
  proved require lookup.is_closed()
  claim keeps_futures_together(lookup, result)

  columns = List.filled_by(lookup.duty_count, duty => Arrivals(lookup, duty))
  var partition = Partition(lookup.rows.size), done = 0

  // Each group in turn separates the states that a duty leads into it from those that it doesn't.
  // If a group is split after its turn, only the smaller part needs another.
  while done < partition.groups.size {
    invariant partition.is_sound(lookup)

    group = partition.groups[done]
    targets = copy partition.members[group.start..group.end]
    proof group_is_whole(lookup, partition, done)
    for duty, arrivals in columns { partition.split_by(lookup, duty, arrivals, targets) }

    done += 1
  }

  partition.group_of
}

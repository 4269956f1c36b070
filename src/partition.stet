// Groups a table's states by their future choices, with Hopcroft's algorithm. Refining every group
// in rounds would be shorter, but a limit of n days would take n rounds over the whole table.
import ./lookup { State, Table }
import ./rules { Duty }

part proofs/partition

// A group's states are `members[start..end]`, and the first `marked` of them are marked.
data Group { start: Size, end: Size, marked: Size = 0 }

type Partition {
  members: List<State>,
  position: List<Size>,  // Where each state is in `members`.
  group_of: List<Size>,
  groups: List<Group>,
  touched: List<Size> = [],  // The groups that have a marked state.
}

fn Partition.new(state_count: Size) -> Partition {
  Partition {
    members: List.filled_by(state_count, state => state),
    position: List.filled_by(state_count, state => state),
    group_of: List.filled(state_count, 0),
    groups: [Group { start: 0, end: state_count }],
  }
}

// The state mustn't be marked already.
fn Partition.mark(edit self, state: State) {
  edit group = @groups[@group_of[state]]
  if group.marked == 0 { @touched.push(@group_of[state]) }
  from = @position[state]
  to = group.start + group.marked
  @members.swap(from, to)
  @position[@members[from]] = from
  @position[state] = to
  group.marked += 1
}

// Separates the marked states from the others. The smaller part of each group gets a new number.
fn Partition.split_marked(edit self) {
  while @touched.pop() is some(index) {
    Group { start, end, marked } = @groups[index]
    middle = start + marked
    front = Group { start, end: middle }
    back = Group { start: middle, end }
    (smaller, larger) = if marked <= end - middle { (front, back) } else { (back, front) }
    @groups[index] = larger
    if smaller.start == smaller.end { continue }
    for state in @members[smaller.start..smaller.end] { @group_of[state] = @groups.size }
    @groups.push(smaller)
  }
}

// One column of a table, backward. The states that lead to `s` are `sources[ends[s]..ends[s + 1]]`.
type Arrivals { ends: List<Size>, sources: List<State> }

fn Arrivals.new(lookup: Table, duty: Duty) -> Arrivals {
  proved require lookup.is_closed()
  claim result.reverses(lookup, duty)

  var ends = List<Size>.filled(lookup.rows.size + 1, 0)
  for source, row in lookup.rows {
    invariant ends.size == lookup.rows.size + 1
    invariant every target in 0..ends.size {
      ends[target] == arrival_count(lookup, duty, target, source)
    }

    if row[duty] is some(target) { ends[target] += 1 }
  }

  for state in 1..ends.size {
    invariant ends.size == lookup.rows.size + 1
    invariant every target in 0..state { ends[target] == block_start(lookup, duty, target + 1) }
    invariant every target in state..ends.size {
      ends[target] == arrival_count(lookup, duty, target, lookup.rows.size)
    }

    ends[state] += ends[state - 1]
  }

  var sources = List<State>.filled(ends[lookup.rows.size], 0)
  for source, row in lookup.rows {
    invariant is_filled(lookup, duty, ends, sources, source)

    target = row[duty] else continue
    proof next_source_fits(lookup, duty, ends, sources, source, target)
    ends[target] -= 1
    sources[ends[target]] = source
  }

  arrivals = Arrivals { ends, sources }
  proof filled_blocks_reverse(lookup, duty, arrivals)
  arrivals
}

fn Arrivals.at(self, state: State) -> [State] { @sources[@ends[state]..@ends[state + 1]] }

// Returns a number for each state. Two states share one if they accept the same rosters.
pub fn groups(lookup: Table) -> List<Size> {
  proved require lookup.is_closed()

  columns = List.filled_by(lookup.duty_count, duty => Arrivals(lookup, duty))
  var partition = Partition(lookup.rows.size), done = 0

  // Each group in turn separates the states that a duty leads into it from those that it doesn't.
  // If a group is split after its turn, only the smaller part needs another.
  while done < partition.groups.size {
    group = partition.groups[done]
    targets = copy partition.members[group.start..group.end]
    for arrivals in columns {
      for target in targets {
        for source in arrivals.at(target) { partition.mark(source) }
      }

      partition.split_marked()
    }

    done += 1
  }

  partition.group_of
}

// Why a column of the table is turned around without losing or repeating a state.
part of partition

spec fn has_no_repeats(states: [State]) -> Bool {
  every later in 0..states.size {
    every earlier in 0..later { states[earlier] != states[later] }
  }
}

// These are the states that the duty leads to `target` from, each once.
spec fn are_sources(lookup: Table, duty: Duty, target: Int, states: [State]) -> Bool {
  has_no_repeats(states)
    and every source: State { states.has(source) == arrives(lookup, duty, source, target) }
}

spec fn Arrivals.reverses(self, lookup: Table, duty: Duty) -> Bool {
  @ends.size == lookup.rows.size + 1 and every target in 0..lookup.rows.size {
    @ends[target] <= @ends[target + 1] <= @sources.size
      and are_sources(lookup, duty, target, @sources[@ends[target]..@ends[target + 1]])
  }
}

spec fn arrives(lookup: Table, duty: Duty, source: Int, target: Int) -> Bool {
  lookup.cell(source, duty) is some(next) and next == target
}

// How many of the first `count` states lead to `target`.
spec fn arrival_count(lookup: Table, duty: Duty, target: Int, count: Int) -> Int {
  claim result >= 0

  if count <= 0 { return 0 }
  arrival_count(lookup, duty, target, count - 1) + Int(arrives(lookup, duty, count - 1, target))
}

// Each target has a block of the list of sources, and this is where it begins.
spec fn block_start(lookup: Table, duty: Duty, target: Int) -> Int {
  claim result >= 0

  if target <= 0 { return 0 }
  block_start(lookup, duty, target - 1) + arrival_count(lookup, duty, target - 1, lookup.rows.size)
}

// A block is filled from its end.
spec fn place_of(lookup: Table, duty: Duty, source: Int, target: Int) -> Int {
  block_start(lookup, duty, target + 1) - arrival_count(lookup, duty, target, source) - 1
}

// From `first` to its end, the target's block has its sources among the first `count` states.
spec fn is_block(
  lookup: Table,
  duty: Duty,
  sources: [State],
  count: Int,
  target: Int,
  first: Int,
) -> Bool {
  end = block_start(lookup, duty, target + 1)
  0 <= first
    and end <= sources.size
    and first == end - arrival_count(lookup, duty, target, count)
    and (every at in first..end {
      arrives(lookup, duty, sources[at], target)
        and at == place_of(lookup, duty, sources[at], target)
    })
    and every source in 0..count {
      if arrives(lookup, duty, source, target) {
        first <= place_of(lookup, duty, source, target) < end
          and sources[place_of(lookup, duty, source, target)] == source
      }
    }
}

spec fn is_filled(lookup: Table, duty: Duty, ends: [Size], sources: [State], count: Int) -> Bool {
  ends.size == lookup.rows.size + 1
    and ends[lookup.rows.size] == block_start(lookup, duty, lookup.rows.size)
    and every target in 0..lookup.rows.size {
      is_block(lookup, duty, sources, count, target, ends[target])
    }
}

proof fn counts_rise(lookup: Table, duty: Duty, target: Int, low: Int, high: Int) {
  require 0 <= low <= high
  claim arrival_count(lookup, duty, target, low) <= arrival_count(lookup, duty, target, high)
}

proof fn blocks_rise(lookup: Table, duty: Duty, low: Int, high: Int) {
  claim if 0 <= low <= high {
    block_start(lookup, duty, low) <= block_start(lookup, duty, high)
  }
}

proof fn next_source_fits(
  lookup: Table,
  duty: Duty,
  ends: [Size],
  sources: [State],
  source: State,
  target: State,
) {
  require is_filled(lookup, duty, ends, sources, source)
  require arrives(lookup, duty, source, target) and target < lookup.rows.size
  claim 0 < ends[target] <= sources.size
    and is_filled(
      lookup,
      duty,
      ends.with_item_at(target, ends[target] - 1),
      sources.with_item_at(ends[target] - 1, source),
      source + 1,
    )

  counts_rise(lookup, duty, target, source + 1, lookup.rows.size)
  place = ends[target] - 1
  filled = sources.with_item_at(place, source)
  prove every other in 0..lookup.rows.size {
    if other != target {
      is_block(lookup, duty, filled, source + 1, other, ends[other])
    }
  } by {
    counts_rise(lookup, duty, other, source, lookup.rows.size)
    blocks_rise(lookup, duty, other + 1, target)
    blocks_rise(lookup, duty, target + 1, other)
  }
}

proof fn filled_blocks_reverse(lookup: Table, duty: Duty, arrivals: Arrivals) {
  require is_filled(lookup, duty, arrivals.ends, arrivals.sources, lookup.rows.size)
  claim arrivals.reverses(lookup, duty)
}

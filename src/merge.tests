import random
import ./model
import ./product

fn expect_minimal_and_equivalent(full: Table) {
  small = minimize(full)

  // With the two tables end to end, the states of one can be compared with those of the other.
  offset = small.rows.size
  moved = full.rows.map(row => row.map(cell => cell.map(state => State(state + offset))))
  differs = model.differences(small.rows + moved)
  for index, start in full.starts { expect not differs[small.starts[index]][start + offset] }
  for a in 0..offset {
    for b in 0..a { expect differs[a][b] }
  }
}

test "states with the same future become one" {
  full = Table { duty_count: 2, rows: [[1, 2], [none, 0], [none, 0]], starts: [0, 2] }
  expect minimize(full) == Table { duty_count: 2, rows: [[1, 1], [none, 0]], starts: [0, 1] }
}

test "the check refuses a merge of states that differ" {
  full = Table { duty_count: 1, rows: [[1], [none]], starts: [0] }
  expect is_faithful(full, full, [0, 1])
  expect not is_faithful(full, Table { ..full, rows: [each([0], [none])] }, [0, 0])
}

test "states that only differ far ahead stay apart" {
  chain: List<Row> = List.filled_by(500, state => [State(state + 1)])
  full = Table { duty_count: 1, rows: chain + [[none]], starts: [0] }
  expect minimize(full) == full
}

test "a table of rules is merged as far as it can be, and no further" (seed: u64) {
  var rng = random.new(seed)
  pasts = [[], model.random_days(edit rng, 8)]
  var full = model.free_table(model.duty_count, pasts.size)
  for rule in model.random_rules(edit rng) { full = product.combine(full, rule, pasts) }
  expect_minimal_and_equivalent(full)
}

test "so is any other table" (seed: u64) {
  var rng = random.new(seed)
  size = 1 + rng.below(25)
  duty_count = 1 + rng.below(each(3, 8))
  rows: List<Row> = List.filled_by(size, _ => List.filled_by(duty_count, _ => {
    if rng.below(6) == 0 { none } else { some(State(rng.below(size))) }
  }))

  expect_minimal_and_equivalent(Table {
    duty_count,
    rows,
    starts: List.filled_by(size, state => state),
  })
}

// A random table with many duties seldom has states to merge, so this one is made of copies. Just
// one duty is ever refused, so that telling its states apart takes the other columns.
test "and a wide table that has several copies of each state" (seed: u64) {
  var rng = random.new(seed)
  size = 1 + rng.below(8)
  copies = 2 + rng.below(3)
  duty_count = 4 + rng.below(5)
  refused = rng.below(duty_count)
  original: List<Row> = List.filled_by(size, _ => List.filled_by(duty_count, duty => {
    if duty == refused and rng.chance(0.3) { return none }
    some(State(if rng.chance(0.3) { rng.below(size) } else { 0 }))
  }))

  rows: List<Row> = List.filled_by(size * copies, state => {
    original[state % size].map(cell => cell.map(next => State(next + size * rng.below(copies))))
  })

  expect_minimal_and_equivalent(Table {
    duty_count,
    rows,
    starts: List.filled_by(rows.size, state => state),
  })
}

import random
import ./model
import ./rules { Run }

test "only the combinations that can be reached become states" {
  // A run of one duty ends a run of the other, so 5 of the 9 combinations can be reached.
  limits = [Rule.at_most(Run { duties: [0], days: 2 }), :at_most(Run { duties: [1], days: 2 })]
  expect combine(limits, 2, [[]]).rows == [[1, 2], [3, 2], [1, 4], [none, 2], [1, none]]
}

test "with no rules, every duty is always allowed" {
  expect combine([], 2, [[], [1]]) == Table { duty_count: 2, rows: [[0, 0]], starts: [0, 0] }
}

test "the table accepts the same rosters as the plain reading, after any past" (seed: u64) {
  var rng = random.new(seed)
  written = model.random_rules(edit rng)
  pasts = [[], model.random_days(edit rng, 8)]
  combined = combine(written, model.duty_count, pasts)
  for index, past in pasts {
    for roster in model.all_rosters(5) {
      expect model.follows(combined, combined.starts[index], roster)
        == model.accepts(written, past, roster)
    }
  }
}

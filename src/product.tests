import random
import ./model
import ./rules { Run }

// Combines all of the rules, and merges nothing.
fn combine_all(rules: [Rule], duty_count: Size, pasts: [List<Duty>]) -> Table {
  var lookup = model.free_table(duty_count, pasts.size)
  for rule in rules { lookup = combine(lookup, rule, pasts) }
  lookup
}

test "only the combinations that can be reached become states" {
  // A run of one duty ends a run of the other, so 5 of the 9 combinations can be reached.
  limits = [Rule.at_most(Run { duties: [0], days: 2 }), :at_most(Run { duties: [1], days: 2 })]
  expect combine_all(limits, 2, [[]]).rows == [[1, 2], [3, 2], [1, 4], [none, 2], [1, none]]
}

test "the table accepts the same rosters as the plain reading, after any past" (seed: u64) {
  var rng = random.new(seed)
  written = model.random_rules(edit rng)
  pasts = [[], model.random_days(edit rng, 8)]
  combined = combine_all(written, model.duty_count, pasts)
  for index, past in pasts {
    for roster in model.all_rosters(5) {
      expect model.follows(combined, combined.starts[index], roster)
        == model.accepts(written, past, roster)
    }
  }
}

// The table command.
import random
import server/scenarios { CommandResult, run_command, write_file }
import ../drawn_rules { RulesFile }
import ../drawn_table
import ../main { with_rules }
import ../model
import ../printed_table
import ./samples { small_rules, trinidad_rules }

test "prints the table" with scenarios {
  expected = """
    7 states. Each cell is the state after that duty, or - if the duty isn't allowed.

    state  day  night  rest  first reached by
        0    1      2     0  fresh
        1    3      4     0  fresh, 1 day
        2    -      4     5  fresh, 1 night
        3    5      6     0  fresh, 2 day
        4    -      6     5  fresh, 1 day, 1 night
        5    -      -     0  fresh, 1 night, 1 rest
        6    -      -     5  fresh, 2 day, 1 night

    """
  with_rules(small_rules, () => {
    expect run_command("table rules") == CommandResult { stdout: expected }
  })
}

test "a rule that the others imply adds nothing to the table" with scenarios {
  with_rules(trinidad_rules, () => {
    write_file("more", concat([
      trinidad_rules,
      "at most 20 day in a row\nafter 3 night take 1 rest before day",
    ]))
    expect run_command("table rules").stdout.starts_with("72 states.")
    expect run_command("table more") == run_command("table rules")
  })
}

test "a rule that another implies adds no state, whatever its case" with scenarios {
  with_rules(small_rules, () => {
    write_file("more", concat([small_rules, "At most 5 NIGHT in a row  # line 2 implies this\n"]))
    expect run_command("table more") == run_command("table rules")
  })
}

test "the table that's printed for a drawn file is exact and minimal" (seed: u64) with scenarios {
  var rng = random.new(seed)
  file = RulesFile.draw(edit rng)
  with_rules(file.lines.join("\n"), () => {
    outcome = run_command("table rules")
    expect outcome.exit_code == 0
    rows = printed_table.rows_of(outcome.stdout, file.names)
    drawn_table.expect_shortest_routes(rows)
    differs = model.differences(rows.map(row => row.cells))
    for state in 0..rows.size {
      drawn_table.expect_walk_agrees(edit rng, file, rows, state, 8)
      expect not differs[state][..state].has(false)
    }

    expect outcome.stderr == drawn_table.expected_warning(file, rows)
  })
}

// The warnings about the rules, which every command gives.
import random
import server/scenarios { CommandResult, run_command, write_file }
import ../drawn_roster { DrawnMember }
import ../drawn_rules { RulesFile, draw_until }
import ../drawn_table
import ../main { next, options, with_machine, with_rules }
import ../printed_table
import ./samples { clash_warning, clashing_rules }

test "warns of rules that can leave someone with no duty" with scenarios {
  with_rules(clashing_rules, () => {
    outcome = run_command("table rules")
    expect outcome.exit_code == 0 and outcome.stdout.starts_with("3 states.")
    expect outcome.stderr == clash_warning
  })
}

test "table and options warn of rules that never let someone come off nights" with scenarios {
  endless_nights = """
    duties day night travel rest
    offshore means day or night
    after night take 2 rest
    between offshore and rest take 1 travel
    """
  expected = """
    4 states. Each cell is the state after that duty, or - if the duty isn't allowed.

    state  day  night  travel  rest  first reached by
        0    1      2       0     3  fresh
        1    1      2       0     -  fresh, 1 day
        2    -      2       -     -  fresh, 1 night
        3    -      -       0     3  fresh, 1 rest

    """
  stderr = "warning: the rules never again allow day or travel or rest after: fresh, 1 night\n"
  with_rules(endless_nights, () => {
    expect run_command("table rules") == CommandResult { stdout: expected, stderr }
    expect options("Ann: fresh |") == CommandResult { stdout: "Ann\n  No days to plan.\n", stderr }
  })
}

test "planning warns of a dead end too" with scenarios {
  expected = """
    Ann
      This roster can't be completed: day 3 has no possible duty, because of
        line 2 (at most 2 night in a row)
        line 3 (after night take 1 rest)
        line 4 (after night take 1 travel)

    """
  with_rules(clashing_rules, () => {
    expect options("Ann: fresh | night ? ?")
      == CommandResult { exit_code: 1, stdout: expected, stderr: clash_warning }
  })
}

test "next warns of the rules, and carries someone into a dead end" with scenarios {
  with_rules(clashing_rules, () => {
    expect next("Ann: fresh | 2 night", 3)
      == CommandResult { stdout: "Ann: fresh, 2 night | 3 ?\n", stderr: clash_warning }
  })
}

// Bo's past gives the second trap the lower number in the table that the crew is planned from.
test "the warning is about the first row that table prints, whoever is planned" with scenarios {
  two_traps = """
    duties day night travel rest
    after day take 1 rest
    after day take 1 travel
    after night take 1 rest
    after night take 1 travel
    """
  stderr = "warning: the rules never again allow night or travel or rest after: fresh, 1 day\n"
  with_rules(two_traps, () => {
    expect run_command("table rules").stderr == stderr
    expect options("Bo: fresh, night | ?").stderr == stderr
  })
}

// Returns what `table` warns of for this file, having compared it with the model.
fn checked_warning(file: RulesFile) -> Text {
  write_file("rules", file.lines.join("\n"))
  outcome = run_command("table rules")
  warning = drawn_table.expected_warning(file, printed_table.rows_of(outcome.stdout, file.names))
  expect outcome.exit_code == 0 and outcome.stderr == warning
  warning
}

// Few drawn files can lose a duty for good. Those that are passed over are checked too.
test "table and options warn of the first row that has lost a duty" (seed: u64) with scenarios {
  var rng = random.new(seed)
  with_machine(() => {
    file = draw_until(
      () => RulesFile.draw(edit rng),
      drawn => checked_warning(drawn).contains("never again"),
    )

    member = DrawnMember.draw(edit rng, file)
    warning = checked_warning(file)
    expect options("Ann: fresh, {member.spell(edit rng, file)}").stderr == warning
  })
}

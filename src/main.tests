// These tests run the real main on a simulated machine.
import server/scenarios { CommandResult, run_command, write_file }

const small_rules: [u8] = embed "../examples/small.rules"
const trinidad_rules: [u8] = embed "../examples/trinidad.rules"

// After a night, the next day would have to be both rest and travel.
const clashing_rules = """
  duties night travel rest
  at most 2 night in a row
  after night take 1 rest
  after night take 1 travel
  """

const clash_warning = """
  warning: the rules allow no duty at all after: fresh, 2 night
    night would break line 2 (at most 2 night in a row)
    travel would break line 3 (after night take 1 rest)
    rest would break line 4 (after night take 1 travel)

  """

fn with_rules(text: [u8], scene: fn()) {
  scenarios.run(main, autostart: false, () => {
    write_file("rules", text)
    scene()
  })
}

test "prints the table" with scenarios {
  expected = """
    7 states. Each cell is the state after that duty, or - if the duty isn't allowed.

    state  day  night  rest  first reached by
        0    1      2     0  fresh
        1    3      4     0  fresh, 1 day
        2    -      4     5  fresh, 1 night
        3    5      6     0  fresh, 2 day
        4    -      6     5  fresh, 1 day, 1 night
        5    -      -     0  fresh, 1 night, 1 rest
        6    -      -     5  fresh, 2 day, 1 night

    """
  with_rules(small_rules, () => {
    expect run_command("table rules") == CommandResult { stdout: expected }
  })
}

test "a rule that the others imply adds nothing to the table" with scenarios {
  with_rules(trinidad_rules, () => {
    write_file("more", concat([
      trinidad_rules,
      "at most 20 day in a row\nafter 3 night take 1 rest before day",
    ]))
    expect run_command("table rules").stdout.starts_with("72 states.")
    expect run_command("table more") == run_command("table rules")
  })
}

test "warns of rules that can leave someone with no duty" with scenarios {
  with_rules(clashing_rules, () => {
    outcome = run_command("table rules")
    expect outcome.exit_code == 0 and outcome.stdout.starts_with("3 states.")
    expect outcome.stderr == clash_warning
  })
}

test "a bad or missing rules file prints no table" with scenarios {
  with_rules("duties day\nat most 2 night in a row", () => {
    expect run_command("table rules") == CommandResult {
      exit_code: 2,
      stderr: "crew-rules: rules:2: expected one of day, but found \"night\"\n",
    }

    expect run_command("table lost")
      == CommandResult { exit_code: 2, stderr: "crew-rules: lost: no such file or folder\n" }
  })
}

// What the commands accept in the two files, and how they refuse the rest.
import random
import server/scenarios { CommandResult, run_command, write_file }
import ../drawn_roster { DrawnMember }
import ../drawn_rules { RulesFile }
import ../drawn_slips
import ../main { expect_refused, fill, options, with_rules }
import ./samples { short_runs, small_rules, trinidad_rules }

test "a bad or missing rules file prints no table" with scenarios {
  with_rules("duties day\nat most 2 night in a row", () => {
    expect run_command("table rules") == CommandResult {
      exit_code: 2,
      stderr: "crew-rules: rules:2: expected one of day, but found \"night\"\n",
    }

    expect run_command("table lost")
      == CommandResult { exit_code: 2, stderr: "crew-rules: lost: no such file or folder\n" }
  })
}

test "a between line with a duty on both sides is refused" with scenarios {
  overlapping = """
    duties day night travel rest
    offshore means day or night
    between offshore and night take 1 travel
    """
  with_rules(overlapping, () => {
    expect run_command("table rules")
      == CommandResult { exit_code: 2, stderr: "crew-rules: rules:3: night is on both sides\n" }
  })
}

test "a number in a rule that's over 1,000,000 is refused" with scenarios {
  with_rules("duties day rest\nat most {each(1_000_001, 99_999_999_999)} day in a row", () => {
    expect run_command("table rules") == CommandResult {
      exit_code: 2,
      stderr: "crew-rules: rules:2: a number in a rule may be up to 1,000,000\n",
    }
  })
}

test "a comment ends at a soft line break, such as a word processor's" with scenarios {
  expected = """
    Ann
      This roster can't be completed: day 2 can't be day, because of
        line 2 (after night take 2 rest)

    """
  with_rules("duties day night rest\n# Nights\u{2028}after night take 2 rest", () => {
    expect options(each("", "# March\u{b}") + "Ann: fresh | night, day")
      == CommandResult { exit_code: 1, stdout: expected }
  })
}

test "a mistake in a roster stops the whole run" with scenarios {
  with_rules(small_rules, () => {
    expect options("Ann: fresh | ?\nBo: fresh | dya") == CommandResult {
      exit_code: 2,
      stderr: "crew-rules: roster:2: expected one of day, night, rest, but found \"dya\"\n",
    }
  })
}

test "a member may have 10,000 days on each side of the |" with scenarios {
  expected = """
    Ann
      days    written  may take
      1       ?        rest
      2-9999  ?        day or rest
      10000   rest     rest

    """
  with_rules(short_runs, () => {
    expect options("Ann: 9997 rest, 3 day | 9999 ?, rest") == CommandResult { stdout: expected }
  })
}

test "more days than that are refused" with scenarios {
  message = "a crew member may have up to 10,000 days"
  with_rules(short_runs, () => {
    expect options("Ann: fresh | 3 ?\nBen: fresh | 5000 ?, 5000 rest, day")
      == CommandResult { exit_code: 2, stderr: "crew-rules: roster:2: {message} after the |\n" }
    expect options("Ann: fresh | 99999999999 rest")
      == CommandResult { exit_code: 2, stderr: "crew-rules: roster:1: {message} after the |\n" }
    expect options("Ann: fresh, 99999999999 rest | 3 ?")
      == CommandResult { exit_code: 2, stderr: "crew-rules: roster:1: {message} before the |\n" }
  })
}

test "a count that's written after its duty is refused" with scenarios {
  days = each("7 rest, travel, day 14, travel | 3 ?", "fresh | rest 2 , ?")
  with_rules(trinidad_rules, () => {
    expect_refused("prefer rest\nneed 1 day\nAnil: {days}\n", "3: a number goes before its duty")
  })
}

test "a comma may still follow a number in a rule, a need or a name" with scenarios {
  crew = "prefer rest\nneed 1, day\nCrew 2, Anil: fresh,, 2 rest day, | 2 day, or rest,\n"
  expected = "prefer rest\nneed 1 day\nCrew 2, Anil: fresh, 2 rest, day | 2 day\n"
  with_rules("duties day rest\nat most 3, day in a row", () => {
    expect fill(crew) == CommandResult { stdout: expected }
  })
}

test "options and fill refuse a need on a day that's in nobody's roster" with scenarios {
  with_rules(short_runs, () => {
    write_file("roster", "prefer rest\nneed 1 day on 4-6\nAnil: fresh | 5 ?\n")
    expect run_command("{each("fill", "options")} rules roster") == CommandResult {
      exit_code: 2,
      stderr: "crew-rules: roster:2: day 6 is in nobody's roster\n",
    }
  })
}

test "a past that's too short is told before a need's day that's in nobody's roster"
    with scenarios {
  with_rules(trinidad_rules, () => {
    outcome = options("need 1 day on 9\nAnil: fresh | 3 ?\nRia: 30 rest | 3 ?\n")
    expect outcome.exit_code == 2 and outcome.stdout == ""
    expect outcome.stderr.contains(
      "roster:3: the days before the | don't go back far enough for the rule on line 12"
    )
  })
}

test "a stray word anywhere in either file is refused, and nothing is printed" (seed: u64)
    with scenarios {
  var rng = random.new(seed)
  file = RulesFile.draw(edit rng)
  var rule_lines = copy file.lines
  var roster_lines = ["Ann", "Bo"].map(name => {
    member = DrawnMember.draw(edit rng, file)
    "{name}: fresh, {member.spell(edit rng, file)}"
  })

  place = if rng.chance(0.5) {
    "rules:{drawn_slips.add_stray_word(edit rng, edit rule_lines)}"
  } else {
    "roster:{drawn_slips.add_stray_word(edit rng, edit roster_lines)}"
  }

  with_rules(rule_lines.join("\n"), () => {
    outcome = options(roster_lines.join("\n"))
    expect outcome.exit_code == 2 and outcome.stdout == ""
    expect outcome.stderr.starts_with("crew-rules: {place}: expected ")
  })
}

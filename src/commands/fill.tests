// The fill command.
import random
import server/scenarios { CommandResult }
import ../drawn_crew { DrawnCrew }
import ../drawn_roster { DrawnMember }
import ../drawn_rules { RulesFile }
import ../main { fill, options, with_rules }
import ./samples {
  clash_warning, clashing_rules, hitch_rules, manned_roster, short_runs, trinidad_rules,
}

test "fill prints prefer, the needs, the crew and the shortages" with scenarios {
  crew = """
    Anil: fresh, day, day | 5 ?  # back from leave
    need 1 day
    prefer rest
    """
  expected = """
    prefer rest
    need 1 day
    Anil: fresh, 2 day | day, rest, 3 day
    # Short on 2: 0 of 1 day

    """
  with_rules(short_runs, () => {
    expect fill(crew) == CommandResult { exit_code: 1, stdout: expected }
  })
}

test "fill gives people what they're owed, and their travel days" with scenarios {
  expected = """
    prefer rest
    need 1 day
    need 1 night on 1-4
    Anil: 7 rest, travel, 5 night | 2 night, travel, 2 rest, travel, 4 day
    Keisha: 7 rest, travel, 10 day, travel, 4 rest | 3 rest, travel, 2 day, travel, 3 rest
    Marlon: fresh, 2 rest | travel, 3 day, travel, 5 rest
    # Short on 1: 0 of 1 day
    # Short on 3-4: 0 of 1 night

    """
  with_rules(trinidad_rules, () => {
    expect fill(manned_roster) == CommandResult { exit_code: 1, stdout: expected }
  })
}

test "fill goes round again, and exits with 0 if nothing is short" with scenarios {
  crew = """
    prefer rest
    need 1 day
    need 1 night
    Anil: fresh | 4 ?
    Keisha: fresh | 2 day, 2 ?
    Marlon: fresh | 3 ?, night
    """
  expected = """
    prefer rest
    need 1 day
    need 1 night
    Anil: fresh | 2 rest, 2 day
    Keisha: fresh | 2 day, night, rest
    Marlon: fresh | 2 night, rest, night

    """
  with_rules("duties day night rest", () => {
    expect fill(crew) == CommandResult { stdout: expected }
  })
}

test "a need that's written twice is met by the same people, and is short twice" with scenarios {
  expected = """
    prefer rest
    need 1 day
    need 1 day
    Anil: fresh | 3 day, rest
    # Short on 4: 0 of 1 day
    # Short on 4: 0 of 1 day

    """
  with_rules(short_runs, () => {
    expect fill("prefer rest\nneed 1 day\nneed 1 day\nAnil: fresh | 4 ?\n")
      == CommandResult { exit_code: 1, stdout: expected }
  })
}

test "fill spells out groups, and keeps the days of someone who can't be completed" with scenarios {
  written_rules = """
    duties day night rest
    on means night or day
    at most 3 on in a row
    after night take 2 rest
    """
  crew = """
    prefer rest
    need 2 on on 1-5
    NEED 1 night on 2-2
    Anil: fresh | 2 day, 2 on, ?
    Keisha: fresh | 5 ?
    Need 1: fresh | 2 ?
    Sita: fresh |
    """
  expected = """
    prefer rest
    need 2 day or night on 1-5
    need 1 night on 2
    Anil: fresh | 2 day, 2 day or night, ? # can't be completed: day 4
    Keisha: fresh | day, 2 night, 2 rest
    Need 1: fresh | 2 day
    Sita: fresh |
    # Short on 3: 1 of 2 day or night
    # Short on 4-5: 0 of 2 day or night

    """
  with_rules(written_rules, () => {
    expect fill(each(crew, expected)) == CommandResult { exit_code: 1, stdout: expected }
  })
}

test "fill never writes ? for a filled day, a need or prefer" with scenarios {
  with_rules("duties day", () => {
    expect fill("prefer day\nneed 1 day\nAnn:|2 ?")
      == CommandResult { stdout: "prefer day\nneed 1 day\nAnn: | 2 day\n" }
  })
}

test "fill strands nobody who has another way, and says who has none" with scenarios {
  crew = """
    prefer rest
    need 3 day
    Ravi: fresh, 2 rest, 6 course, travel | 3 ?
    Sita: fresh, 2 rest, 5 course, travel | 3 ?
    Dev: fresh, 2 rest, 6 course, travel | 3 day
    """
  expected = """
    prefer rest
    need 3 day
    Ravi: fresh, 2 rest, 6 course, travel | rest, travel, day
    Sita: fresh, 2 rest, 5 course, travel | 3 day
    Dev: fresh, 2 rest, 6 course, travel | 3 day # leads to a dead end
    # Short on 1-2: 2 of 3 day

    """
  with_rules(hitch_rules, () => {
    stderr = options(crew).stderr
    expect stderr.contains("no duty at all")
    expect fill(crew) == CommandResult { exit_code: 1, stdout: expected, stderr }
  })
}

test "a dead end alone doesn't change fill's exit code, even with no days to plan" with scenarios {
  with_rules(clashing_rules, () => {
    expect fill("prefer rest\nneed 1 night\nAnn: fresh, night, night |") == CommandResult {
      stdout: "prefer rest\nneed 1 night\nAnn: fresh, 2 night | # leads to a dead end\n",
      stderr: clash_warning,
    }
  })
}

test "fill asks for a prefer line" with scenarios {
  with_rules(short_runs, () => {
    expect fill("need 1 day\nAnil: fresh | 5 ?\n") == CommandResult {
      exit_code: 2,
      stderr: "crew-rules: roster: add a line \"prefer DUTY\", to say what spare people take\n",
    }
  })
}

// Draws needs and up to three more people around this member, and compares `fill` with the model.
fn expect_fill_agrees(edit rng: random.Rng, file: RulesFile, member: DrawnMember) {
  var members = List.filled_by(rng.below(4), _ => DrawnMember.draw(edit rng, file))
  members.insert(rng.below(members.size + 1), member)
  crew = DrawnCrew.draw(edit rng, file, members)
  (lines, exit_code) = crew.answer()
  with_rules(file.lines.join("\n"), () => {
    written = crew.spell(edit rng)
    outcome = fill(written)
    expect outcome.stdout == lines.join("\n") + "\n" and outcome.exit_code == exit_code

    // The output can be given back to either command.
    expect fill(outcome.stdout) == outcome
    planned = options(written)
    expect options(outcome.stdout).exit_code == planned.exit_code
    expect outcome.stderr == planned.stderr
    expect planned == options(written.lines().filter(line => line.starts_with("M")).join("\n"))
  })
}

test "what fill prints for drawn files is what trying every roster finds" (seed: u64)
    with scenarios {
  var rng = random.new(seed)
  file = RulesFile.draw(edit rng)
  member = DrawnMember.draw(edit rng, file)
  expect_fill_agrees(edit rng, file, member)
}

test "fill avoids or marks the dead ends that trying every way to go on finds" (seed: u64)
    with scenarios {
  var rng = random.new(seed)
  (file, member) = drawn_roster.draw_with_line(edit rng, each("Day", "Every way"))
  expect_fill_agrees(edit rng, file, member)
}

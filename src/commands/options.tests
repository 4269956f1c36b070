// The options command: debts and breaches, offers, blame, dead ends, and then drawn files.
import random
import server/scenarios { CommandResult, run_command }
import ../drawn_roster { DrawnMember }
import ../drawn_rules { RulesFile }
import ../main { options, unpadded_lines, with_rules }
import ./samples {
  hitch_rules, march_roster, short_runs, small_roster, small_rules, trinidad_rules,
}

test "prints README.md's first example" with scenarios {
  expected = """
    Anil
      Owed at the start: 1 day for line 3 (after night take 2 rest)
      days  written  may take
      1     ?        rest
      2     ?        day or rest
      3-4   day      day
      5     ?        day or night or rest

    """
  with_rules(small_rules, () => {
    expect options(small_roster) == CommandResult { stdout: expected }
  })
}

test "shows what each member owes and may take" with scenarios {
  expected = """
    Anil
      Owed when this run ends: 2 days for line 10 (after night take 2 rest before offshore)
      Owed when this run ends: 1 day for line 12 (between offshore and rest take 1 travel)
      days  written  may take
      1     ?        night or travel
      2     ?        night or travel or rest
      3-4   ?        travel or rest
      5     ?        day or travel or rest
      6     ?        day or travel
      7     day      day
      8     ?        day or night or travel
      9-10  ?        day or night or travel or rest

    Keisha
      Owed at the start: 3 days for line 11 (after 8 offshore take 7 rest before offshore)
      Owed when this run ends: 1 day for line 12 (between offshore and rest take 1 travel)
      days  written       may take
      1-3   ?             rest
      4     ?             travel
      5     day or night  day or night
      6     ?             day or night or travel
      7-10  ?             day or night or travel or rest

    Marlon
      days  written  may take
      1     ?        day or night or travel
      2-3   night    night
      4     ?        travel
      5-6   ?        rest
      7     ?        travel
      8     day      day
      9     ?        day or night or travel
      10    ?        day or night or travel or rest

    """
  with_rules(trinidad_rules, () => {
    expect options(march_roster) == CommandResult { stdout: expected }
  })
}

test "someone who was kept offshore too long still gets their rest" with scenarios {
  expected = """
    Ann
      Broken 2 days before the start: line 2 (at most 3 day or night in a row)
      Owed at the start: 1 day for line 3 (after night take 2 rest)
      days  written  may take
      1     ?        rest
      2     ?        day or night or rest

    """
  with_rules(small_rules, () => {
    expect options("Ann: 5 night, rest | 2 ?") == CommandResult { stdout: expected }
  })
}

test "a past that shows all that's owed is accepted without fresh" with scenarios {
  expected = """
    Ann
      Owed when this run ends: 2 days for line 2 (after night take 2 rest before day)
      days  written  may take
      1-2   ?        night or rest
      3     ?        day or night or rest

    """
  with_rules("duties day night rest\nafter night take 2 rest before day", () => {
    expect options("Ann: 7 day, 7 night | 3 ?") == CommandResult { stdout: expected }
  })
}

test "a between line has one breach and one debt, though it goes both ways" with scenarios {
  expected = """
    Ann
      Broken 2 days before the start: line 2 (between day and rest take 3 travel)
      Owed at the start: 2 days for line 2 (between day and rest take 3 travel)
      days  written  may take
      1     ?        travel
      2     ?        day or travel
      3     ?        day or travel or rest

    """
  with_rules("duties day travel rest\nbetween day and rest take 3 travel", () => {
    expect options("Ann: fresh, day, rest, travel, day, travel | 3 ?")
      == CommandResult { stdout: expected }
  })
}

test "one line can be owed days at the start, and again when this run ends" with scenarios {
  expected = """
    Ann
      Broken 1 day before the start: line 2 (after night take 3 rest before night)
      Owed at the start: 2 days for line 2 (after night take 3 rest before night)
      Owed when this run ends: 3 days for line 2 (after night take 3 rest before night)
      days  written  may take
      1-3   ?        rest
      4     ?        night or rest

    """
  with_rules("duties night rest\nafter night take 3 rest before night", () => {
    expect options("Ann: fresh, night, rest, night | 4 ?\n") == CommandResult { stdout: expected }
  })
}

test "days with the same offers share a line only if they were written alike" with scenarios {
  expected = """
    Ann
      days  written       may take
      1     night         night
      2     ?             rest
      3     rest          rest
      4-5   day           day
      6     day or night  day
      7     ?             rest
      8     day           day

    """
  with_rules(concat([small_rules, "at most 1 night in a row"]), () => {
    expect options("Ann: fresh | night, ?, rest, 2 day, day or night, ?, day")
      == CommandResult { stdout: expected }
  })
}

test "options accepts need and prefer lines, and answers as it does without them" with scenarios {
  expected = """
    Anil
      days  written  may take
      1     ?        rest
      2-3   ?        day or rest

    """
  with_rules(short_runs, () => {
    expect options(each("", "need 5 day on 2\n", "prefer day\n") + "Anil: fresh, 3 day | 3 ?\n")
      == CommandResult { stdout: expected }
  })
}

test "a roster that can't be completed gets no offers, and the others still do" with scenarios {
  expected = """
    Ann
      This roster can't be completed: day 4 can't be day, because of
        line 3 (after night take 2 rest)

    Bo
      days  written  may take
      1-3   day      day
      4     ?        rest

    Cy
      No days to plan.

    """
  with_rules(small_rules, () => {
    expect options("Ann: fresh | ? night ? day ?\nBo: fresh | 3 day, ?\nCy: fresh |")
      == CommandResult { exit_code: 1, stdout: expected }
  })
}

test "names just the rules that together leave no way through" with scenarios {
  expected = """
    Ann
      This roster can't be completed: day 5 can't be day, because of
        line 10 (after night take 2 rest before offshore)
        line 12 (between offshore and rest take 1 travel)

    """
  with_rules(trinidad_rules, () => {
    expect options("Ann: fresh | night, 3 ?, day")
      == CommandResult { exit_code: 1, stdout: expected }
  })
}

test "of two rules that are each enough, the earlier is blamed" with scenarios {
  written_rules = "duties day night rest\nat most 2 day in a row\nat most 2 day or night in a row"
  expected = """
    Ann
      This roster can't be completed: day 3 can't be day, because of
        line 2 (at most 2 day in a row)

    Bo
      This roster can't be completed: day 3 can't be day, because of
        line 3 (at most 2 day or night in a row)

    """
  with_rules(written_rules, () => {
    expect options("Ann: fresh | 3 day\nBo: fresh | night, 2 day\n")
      == CommandResult { exit_code: 1, stdout: expected }
  })
}

test "says which offers lead to a dead end after the roster" with scenarios {
  crew = """
    Ravi: fresh, 2 rest, 6 course, travel | 3 ?
    Sita: fresh, 2 rest, 5 course, travel | 3 ?
    Dev: fresh, 2 rest, 6 course, travel | 3 day
    """
  expected = """
    Ravi
      days  written  may take
      1-3   ?        day or travel or rest or course
      Days 1-2: day leads to a dead end after the roster

    Sita
      days  written  may take
      1-3   ?        day or travel or rest or course

    Dev
      days  written  may take
      1-3   day      day
      Every way to fill this roster leads to a dead end after it.

    """
  with_rules(hitch_rules, () => {
    outcome = options(crew)
    expect outcome.exit_code == 0 and outcome.stdout == expected
  })
}

test "days with the same dead ends share a line, however they were written" with scenarios {
  expected = """
    Ravi
      days  written      may take
      1     day or rest  day or rest
      2-3   ?            day or travel or rest or course
      Days 1-2: day leads to a dead end after the roster

    """
  with_rules(hitch_rules, () => {
    outcome = options("Ravi: fresh, 2 rest, 6 course, travel | day or rest, 2 ?\n")
    expect outcome.exit_code == 0 and outcome.stdout == expected
    expect outcome.stderr.contains("no duty at all")
  })
}

test "a dead end that only a breach reaches is told too, even with no days to plan" with scenarios {
  crew = """
    Anil: fresh, 4 day, night |
    Keisha: fresh, 4 day, night | ?
    Marlon: fresh, 4 day | 3 ?
    """
  expected = """
    Anil
      Broken 1 day before the start: line 2 (after day take 2 rest before night)
      Owed at the start: 2 days for line 2 (after day take 2 rest before night)
      Owed at the start: 2 days for line 3 (at least 3 night in a row)
      No days to plan.
      Every way to fill this roster leads to a dead end after it.

    Keisha
      Broken 1 day before the start: line 2 (after day take 2 rest before night)
      Owed at the start: 2 days for line 2 (after day take 2 rest before night)
      Owed at the start: 2 days for line 3 (at least 3 night in a row)
      This roster can't be completed: day 1 has no possible duty, because of
        line 2 (after day take 2 rest before night)
        line 3 (at least 3 night in a row)

    Marlon
      Owed when this run ends: 2 days for line 2 (after day take 2 rest before night)
      days  written  may take
      1-2   ?        day or rest
      3     ?        day or night or rest

    """
  with_rules(
    "duties day night rest\nafter day take 2 rest before night\nat least 3 night in a row",
    () => {
      expect options(crew) == CommandResult { exit_code: 1, stdout: expected }
    },
  )
}

test "the options that are printed for drawn files are what trying every roster finds" (seed: u64)
    with scenarios {
  var rng = random.new(seed)
  file = RulesFile.draw(edit rng)
  var roster_text = "", expected = List<Text>(), exit_code = 0
  for name in ["Ann", "Bo", "Cy"] {
    member = DrawnMember.draw(edit rng, file)
    roster_text.add("{name}: fresh, {member.spell(edit rng, file)}\n")
    if not expected.is_empty() { expected.push("") }
    expected.push(name)
    expected.append(member.breach_lines(file) + member.debt_lines(file) + member.plan_lines(file))
    if member.is_stuck(file) { exit_code = 1 }
  }

  with_rules(file.lines.join("\n"), () => {
    outcome = options(roster_text)
    expect unpadded_lines(outcome.stdout) == expected
    expect outcome.exit_code == exit_code
    expect outcome.stderr == run_command("table rules").stderr
  })
}

// Only about one drawn roster in a hundred leads to a dead end.
test "the dead ends that are named are what trying every way to go on finds" (seed: u64)
    with scenarios {
  var rng = random.new(seed)
  (file, member) = drawn_roster.draw_with_line(edit rng, each("Day ", "Days ", "Every way"))
  with_rules(file.lines.join("\n"), () => {
    outcome = options("Ann: fresh, {member.spell(edit rng, file)}")
    expect outcome.exit_code == 0
    expect unpadded_lines(outcome.stdout)[1..]
      == member.breach_lines(file) + member.debt_lines(file) + member.plan_lines(file)
  })
}

test "a line without fresh is refused, or its report is right whatever came earlier" (seed: u64)
    with scenarios {
  var rng = random.new(seed)
  file = RulesFile.draw(edit rng)
  listed = DrawnMember.draw(edit rng, file)
  with_rules(file.lines.join("\n"), () => {
    outcome = options("Ann: {listed.spell(edit rng, file)}")
    if outcome.exit_code == 2 {
      expect outcome.stdout == "" and outcome.stderr.contains("don't go back far enough")
      return
    }

    report = unpadded_lines(outcome.stdout)[1..].filter(line => not line.starts_with("Broken"))
    for _ in 0..5 {
      member = DrawnMember { ..listed, past: drawn_roster.draw_past(edit rng, file) + listed.past }
      expect report == member.debt_lines(file) + member.plan_lines(file)
    }
  })
}

// The next command: what it keeps, what it warns of, what it refuses, and then drawn files.
import random
import server/scenarios { CommandResult, run_command, write_file }
import ../drawn_month { DrawnPast }
import ../drawn_roster { DrawnMember }
import ../drawn_rules { RulesFile, draw_until }
import ../main { fill, next, options, unpadded_lines, with_machine, with_rules }
import ../rules { Duty }
import ./samples { april_roster, short_runs, trinidad_rules }

test "next keeps prefer, the needs without on, and the crew, as fill prints them" with scenarios {
  crew = """
    need 2 offshore
    Anil: 7 rest, travel, 5 night | 2 night, travel, 2 rest, travel, 4 day  # asked for days
    need 1 night on 1-4
    Marlon: fresh, 2 rest | travel, 3 day, travel, 5 rest
    prefer rest
    need 1 day
    # Short on 1: 0 of 1 day
    """
  expected = """
    prefer rest
    need 2 day or night
    need 1 day
    Anil: 7 rest, travel, 7 night, travel, 2 rest, travel, 4 day | 10 ?
    Marlon: fresh, 2 rest, travel, 3 day, travel, 5 rest | 10 ?

    """
  with_rules(trinidad_rules, () => { expect next(crew, 10) == CommandResult { stdout: expected } })
}

test "a month goes from fill to next, and back to fill, as in README.md" with scenarios {
  expected = """
    prefer rest
    need 1 day
    Anil: fresh, travel, 7 day, travel, 7 day, travel, 11 day | 31 ?
    Keisha: 7 rest, travel, day, travel, 5 rest, travel, day, travel, 10 rest | 31 ?
    Marlon: 2 night, travel, 25 rest | 31 ?

    """
  with_rules(trinidad_rules, () => {
    expect next(fill(april_roster).stdout, 31) == CommandResult { stdout: expected }
    expect fill(expected).exit_code == 0
  })
}

test "next adds from 1 to 10,000 blank days, and needs no prefer line" with scenarios {
  with_rules(short_runs, () => {
    expect next("Anil: fresh, 2 day | 24 rest, 2 day\nKeisha: fresh, 3 day | 24 rest, 2 day\n", 1)
      == CommandResult {
        stdout: "Anil: fresh, 2 day, 24 rest, 2 day | ?\nKeisha: 2 day, 24 rest, 2 day | ?\n",
      }

    expect next("Anil: fresh, 2 day | 3 day, rest\n", 10_000) == CommandResult {
      stdout: "Anil: fresh, 5 day, rest | 10000 ?\n",
      stderr: "warning: Anil broke line 2 (at most 3 day in a row) on day 2\n",
    }
  })
}

test "next keeps 28 days, and puts fresh before them after long leave" with scenarios {
  crew = """
    prefer rest
    Anil: fresh, 5 day | 9 day, travel, 12 rest, travel, 8 day
    Ravi: 7 rest, travel, 7 night, travel, 6 rest | 3 rest, travel, 7 day, 7 night, travel, 12 rest
    Ria: 7 rest, travel, 14 day, travel, rest | 31 rest
    """
  expected = """
    prefer rest
    Anil: 6 day, travel, 12 rest, travel, 8 day | 30 ?
    Ravi: travel, 7 day, 7 night, travel, 12 rest | 30 ?
    Ria: fresh, 28 rest | 30 ?

    """
  with_rules(trinidad_rules, () => { expect next(crew, 30) == CommandResult { stdout: expected } })
}

test "rest that's owed from more than 28 days ago is still owed after next" with scenarios {
  expected = """
    Ann
      Owed at the start: 2 days for line 2 (after night take 30 rest before day)
      days  written  may take
      1-2   ?        night or rest
      3     ?        day or night or rest

    """
  with_rules("duties day night rest\nafter night take 30 rest before day", () => {
    outcome = next("Ann: fresh | 3 night, 28 rest", 3)
    expect outcome == CommandResult { stdout: "Ann: night, 28 rest | 3 ?\n" }
    expect options(outcome.stdout) == CommandResult { stdout: expected }
  })
}

test "next keeps enough of a run that fresh doesn't make it look too short" with scenarios {
  crew = """
    Anil: fresh, 7 rest | rest, travel, 7 day, travel, 7 day, travel, 10 day
    Keisha: fresh, day, travel | rest, travel, 7 day, travel, 7 day, travel, 10 day
    Marlon: fresh, 7 rest | rest, travel, 7 day, travel, 18 rest
    """
  expected = """
    Anil: fresh, 2 rest, travel, 7 day, travel, 7 day, travel, 10 day | 30 ?
    Keisha: fresh, rest, travel, 7 day, travel, 7 day, travel, 10 day | 30 ?
    Marlon: rest, travel, 7 day, travel, 18 rest | 30 ?

    """

  // Only Keisha's rest really was too short.
  stderr = "warning: Keisha broke line 8 (at least 2 rest in a row) on day 2\n"
  with_rules(trinidad_rules, () => {
    expect next(crew, 30) == CommandResult { stdout: expected, stderr }
    reports = options(expected).stdout
    expect reports.split_text("\n\n").map(report => report.contains("Broken"))
      == [false, true, false]
  })
}

test "next stops adding days once they need no fresh" with scenarios {
  written_rules = """
    duties day night rest
    at least 3 day in a row
    at least 6 day or night in a row
    at least 5 rest in a row
    after night take 3 rest before day
    """
  crew = """
    Ravi: fresh, 9 rest, day | 26 day
    Sita: 3 rest, day | 26 day
    Dev: fresh, 9 day, night | 26 night
    """
  expected = """
    Ravi: 3 rest, 27 day | 31 ?
    Sita: 3 rest, 27 day | 31 ?
    Dev: day, 27 night | 31 ?

    """
  with_rules(written_rules, () => { expect next(crew, 31) == CommandResult { stdout: expected } })
}

test "next warns of each rule that someone broke in the month, cut or not" with scenarios {
  crew = """
    Anil: 7 rest, travel, 14 day | day, travel, 10 rest, travel, 5 day, travel, 11 rest
    Ria: 7 rest, travel, 6 day, 6 night | 4 night, travel, 10 rest, travel, 14 day
    """
  stdout = """
    Anil: 10 rest, travel, 5 day, travel, 11 rest | 30 ?
    Ria: 2 night, travel, 10 rest, travel, 14 day | 30 ?

    """
  stderr = """
    warning: Anil broke line 5 (at most 14 offshore in a row) on day 1
    warning: Ria broke line 5 (at most 14 offshore in a row) on day 3
    warning: Ria broke line 6 (at most 7 night in a row) on day 2

    """
  with_rules(trinidad_rules, () => { expect next(crew, 30) == CommandResult { stdout, stderr } })
}

test "next warns of a breach on day 1 that the days before the | led up to" with scenarios {
  crew = """
    Anil: fresh, 14 day | 31 rest
    Bo: fresh, day, travel, rest | travel, 7 day, travel, 22 rest
    """
  stdout = "Anil: day, 31 rest | 30 ?\nBo: 5 day, travel, 22 rest | 30 ?\n"
  stderr = """
    warning: Anil broke line 12 (between offshore and rest take 1 travel) on day 1
    warning: Bo broke line 8 (at least 2 rest in a row) on day 1

    """
  with_rules(trinidad_rules, () => { expect next(crew, 30) == CommandResult { stdout, stderr } })
}

test "a file that next refuses gets no warning of a breach" with scenarios {
  message = "Bo has a choice of duties on day 4. Write the one that was worked"
  with_rules(short_runs, () => {
    expect next("Ann: fresh | 4 day\nBo: fresh | 3 rest, ?", 30)
      == CommandResult { exit_code: 2, stderr: "crew-rules: roster:2: {message}\n" }
  })
}

test "next refuses any other number of days" with scenarios {
  days = each("0", "10001", "-1", "1.5", "1e2", "1,000", "99999999999999999999", "month", "")
  with_rules(short_runs, () => {
    write_file("roster", "Anil: fresh | 2 day, rest\n")
    outcome = run_command("next rules roster {days}")
    expect outcome.exit_code == 2 and outcome.stdout == "" and outcome.stderr.contains("DAYS")
  })
}

test "next refuses a day that's a choice, even if the rules allow only one duty" with scenarios {
  days = each("day, offshore, day", "day, ?, rest")
  message = "Keisha has a choice of duties on day 2. Write the one that was worked"
  with_rules(trinidad_rules, () => {
    expect next("Anil: fresh | 3 day\nKeisha: fresh | {days}\nMarlon: fresh | 3 ?\n", 30)
      == CommandResult { exit_code: 2, stderr: "crew-rules: roster:2: {message}\n" }
  })
}

test "next refuses a roster that's shorter than the longest" with scenarios {
  message = "Anil has a roster of 3 days, shorter than the longest, which has 4"
  with_rules(short_runs, () => {
    expect next("prefer rest\nAnil: fresh | 2 day, rest\nKeisha: fresh | 2 rest, 2 day\n", 30)
      == CommandResult { exit_code: 2, stderr: "crew-rules: roster:2: {message}\n" }
  })
}

test "next refuses someone whose new past would be over 10,000 days" with scenarios {
  message = "Bo would need more than 10,000 days before the |, to show what's owed or under way"
  with_rules("duties day travel rest\nbetween day and rest take 1 travel", () => {
    expect next("Ann: fresh | 10000 rest\nBo: fresh, day | 10000 rest\n", 30)
      == CommandResult { exit_code: 2, stderr: "crew-rules: roster:2: {message}\n" }
  })
}

test "next refuses what options does, even in a part that it would drop" with scenarios {
  crew = each("", "Ann: | 30 rest", "need 1 day on 3\nAnn: fresh | 2 day")
  with_rules(short_runs, () => {
    outcome = next(crew, 30)
    expect outcome.exit_code == 2 and outcome == options(crew)
  })
}

fn needs_fresh(file: RulesFile, days: [Duty]) -> Bool {
  past = DrawnPast { is_fresh: false, days }
  options("Ann:{past.spell(file)} |").exit_code == 2
}

// Draws two more people to go with this member, and compares `next` with the model.
fn expect_next_agrees(edit rng: random.Rng, file: RulesFile, first: DrawnMember) {
  var written = "", expected = "", reports = List<Text>()
  var stderr = run_command("table rules").stderr
  for index, name in ["Ann", "Bo", "Cy"] {
    member = if index == 0 {
      first
    } else {
      drawn_month.draw_finished(edit rng, file, first.slots.size)
    }

    was_fresh = rng.chance(0.5) or needs_fresh(file, member.past)
    written.add("{name}: {if was_fresh { "fresh" } else { "" }} {member.spell(edit rng, file)}\n")

    worked = drawn_month.worked(member, was_fresh)
    kept = drawn_month.new_past(file, worked, days => needs_fresh(file, days))
    expected.add("{name}:{kept.spell(file)} | 2 ?\n")
    stderr.add(worked.warnings(file, name, member.slots.size))

    uncut = DrawnMember { past: worked.days, slots: List.filled(2, file.all_duties()) }
    reports.append(["{name}"] + uncut.debt_lines(file) + uncut.plan_lines(file))
  }

  expect next(written, 2) == CommandResult { stdout: expected, stderr }
  lines = unpadded_lines(options(expected).stdout)
  expect lines.filter(line => not line.is_empty() and not line.starts_with("Broken")) == reports
}

test "next keeps the fewest days that lose nothing, and options answers as for all" (seed: u64)
    with scenarios {
  var rng = random.new(seed)
  (file, member) = drawn_month.draw_with_rules(edit rng)
  with_rules(file.lines.join("\n"), () => expect_next_agrees(edit rng, file, member))
}

// A month can only be misread if its last 28 days need "fresh". Those that are passed over for that
// reason are checked too.
test "next keeps the fewest days that make up no breach" (seed: u64) with scenarios {
  var rng = random.new(seed)
  with_machine(() => {
    _ = draw_until(
      () => {
        (file, member) = drawn_month.draw_misread(edit rng)
        write_file("rules", file.lines.join("\n"))
        expect_next_agrees(edit rng, file, member)
        (file, drawn_month.worked(member, true))
      },
      ((file, worked)) => needs_fresh(file, worked.days.last_items(28)),
    )
  })
}

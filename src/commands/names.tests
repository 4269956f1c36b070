// How the commands compare people's names, and print them.
import random
import server/scenarios
import ../drawn_slips
import ../main { expect_refused, fill, next, options, with_rules }
import ./samples { clash_warning, clashing_rules, short_runs, small_rules, trinidad_rules }

test "a name can't send commands to the terminal" with scenarios {
  with_rules(small_rules, () => {
    expect options("A\u{1b}[2Jnn: fresh |").stdout == "A\u{fffd}[2Jnn\n  No days to plan.\n"
  })
}

test "a name that fill prints can't send commands to the terminal" with scenarios {
  with_rules(small_rules, () => {
    expect fill("prefer rest\nA\u{1b}[2Jnn: fresh |").stdout
      == "prefer rest\nA\u{fffd}[2Jnn: fresh |\n"
  })
}

test "a breach is told after the rules' warning, with the name as it's printed" with scenarios {
  with_rules(clashing_rules, () => {
    expect next("A\u{1b}[31mnn: fresh, 3 night, travel | 3 night", 1).stderr
      == clash_warning
        + "warning: A\u{fffd}[31mnn broke line 2 (at most 2 night in a row) on day 3\n"
        + "warning: A\u{fffd}[31mnn broke line 3 (after night take 1 rest) on day 1\n"
  })
}

test "spaces, a curly apostrophe or a control character don't make a second person" with scenarios {
  (first, second) = each(
    ("J.R. Singh", "J. R. Singh"),
    ("O'Neil", "O’Neil"),
    ("\u{fffd}Anil", "Anil"),
    ("\u{fffd}J.R. O’Neil", "J. R. O'Neil"),
    ("A\u{1}", "A"),
  )

  with_rules(trinidad_rules, () => {
    expect_refused(
      "{first}: fresh, 7 night | 3 ?\n{second}: fresh | 3 ?\n",
      "2: {second} already has a line",
    )
  })
}

test "fill and next refuse names that they would print alike" with scenarios {
  crew = each(
    "prefer rest\nA\u{1}: fresh | day\nA\u{2}: fresh | day\n",
    "A\tB: fresh |\nA\u{fffd}B (3): fresh |\na\u{1b}b: fresh |\nprefer rest",
  )

  with_rules(short_runs, () => {
    for outcome in [fill(crew), next(crew, 1)] {
      expect outcome.exit_code == 2 and outcome.stdout == ""
      expect outcome.stderr.starts_with("crew-rules: roster:3: ")
      expect outcome.stderr.ends_with(" already has a line\n")
    }
  })
}

test "a name that's only a byte order mark is refused, as an empty one is" with scenarios {
  with_rules(short_runs, () => {
    expect_refused(
      "# May\n{each("\u{feff}", "")}: fresh | day\n",
      `2: expected "NAME: DAYS BEFORE | DAYS TO PLAN"`,
    )
  })
}

test "odd names are refused if they're blank or alike, and otherwise read back as themselves" (
  seed: u64,
) with scenarios {
  var rng = random.new(seed)
  (first, first_spelling) = drawn_slips.draw_name(edit rng)
  (second, second_spelling) = drawn_slips.draw_name(edit rng)
  crew = "# May\n{first}: fresh | day\n{second}: fresh | day\n"
  with_rules(short_runs, () => {
    // Without a "prefer" line, next prints a name at the very start of its file.
    for outcome in [fill(crew + "prefer rest"), next(crew, 1)] {
      if [first_spelling, second_spelling].find("") is some(blank) {
        expect outcome.exit_code == 2 and outcome.stderr.contains(":{blank + 2}: expected \"NAME:")
      } else if first_spelling == second_spelling {
        expect outcome.exit_code == 2 and outcome.stderr.ends_with(" already has a line\n")
      } else {
        expect outcome.exit_code == 0 and options(outcome.stdout).exit_code == 0
        for name in [first, second] {
          expect options("{outcome.stdout}{name}: fresh |").stderr
            .ends_with(" already has a line\n")
        }
      }
    }
  })
}

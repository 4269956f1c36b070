// Runs the real main on a simulated machine, for the tests in commands/.
import server/scenarios { CommandResult, run_command, write_file }

pub fn with_machine(scene: fn()) { scenarios.run(main, autostart: false, () => scene()) }

pub fn with_rules(text: [u8], scene: fn()) {
  with_machine(() => {
    write_file("rules", text)
    scene()
  })
}

pub fn options(roster_text: [u8]) -> CommandResult {
  write_file("roster", roster_text)
  run_command("options rules roster")
}

pub fn fill(roster_text: [u8]) -> CommandResult {
  write_file("roster", roster_text)
  run_command("fill rules roster")
}

pub fn next(roster_text: [u8], days: Int) -> CommandResult {
  write_file("roster", roster_text)
  run_command("next rules roster {days}")
}

// Each command that reads a roster has to refuse this one. `message` begins with the line's number.
pub fn expect_refused(roster_text: Str, message: Str) {
  write_file("roster", roster_text)
  for command in ["options rules roster", "fill rules roster", "next rules roster 30"] {
    expect run_command(command)
      == CommandResult { exit_code: 2, stderr: "crew-rules: roster:{message}\n" }
  }
}

// The written cases check the layout, so the drawn ones compare just the words of each line.
pub fn unpadded_lines(output: Str) -> List<Text> {
  output.lines().map(line => line.words().list().join(" "))
}

test "an empty rules file or a wrong command line exits with 2" with scenarios {
  with_rules("", () => {
    expect run_command("table rules")
      == CommandResult { exit_code: 2, stderr: "crew-rules: rules: there's no \"duties\" line\n" }
    expect run_command(each("", "options rules", "compile rules")).exit_code == 2
  })
}

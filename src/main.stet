// The command line. This is the only module that reads files or prints.
import cli
import io
import system
import ./crew_table { CrewTable }
import ./filler
import ./next_month
import ./options_report
import ./planner
import ./roster { RosterFile, max_days_on_a_side }
import ./roster_report
import ./rulebook { Rulebook }
import ./table_report
import ./words { Mistake }
import ./worked

// Compiles crew work and rest rules into a table of the duties that may be taken next.
type Command =
  | table(rules: cli.File)  // print the lookup table for a rules file
  | options(rules: cli.File, roster: cli.File)  // show the duties that each blank day may have
  | fill(rules: cli.File, roster: cli.File)  // fill the blank days to the manning that's needed
  | next(rules: cli.File, roster: cli.File, days: BlankDays)  // start the next roster from this one

Command is cli.Cli

type BlankDays = Int where 1 <= it <= max_days_on_a_side

type Failure = bad_input(Text) | output_lost(Text)

fn located(file: cli.File, mistake: Mistake) -> Failure {
  line = if mistake.line is some(number) { ":{number}" } else { "" }
  :bad_input("{file.text()}{line}: {mistake.message}")
}

fn read(file: cli.File) -> Text {
  io.read_text(file.path()) catch e { fail Failure.bad_input("{e.unquoted()}") }
}

fn read_rules(file: cli.File) -> Rulebook {
  text = read(file)
  rulebook.parse(text) catch mistake { fail located(file, mistake) }
}

fn read_roster(book: Rulebook, file: cli.File) -> RosterFile {
  text = read(file)
  roster.parse(book, text) catch mistake { fail located(file, mistake) }
}

fn print(text: Str) {
  io.with_stdout(add => add(text)) catch e { fail Failure.output_lost("{e.text()}") }
}

fn warn(book: Rulebook, compiled: CrewTable) {
  if table_report.warning(book, compiled) is some(warning) { io.print_error(warning) }
}

fn print_table(rules_file: cli.File) -> u8 {
  book = read_rules(rules_file)
  compiled = CrewTable(book.rules, book.duties.size, crew: [])
  print(table_report.text(book, compiled))
  warn(book, compiled)
  0
}

// Returns 1 if anyone's roster can't be completed.
fn print_options(rules_file: cli.File, roster_file: cli.File) -> u8 {
  book = read_rules(rules_file)
  crew = read_roster(book, roster_file).crew
  plan = planner.plan(book.rules, book.duties.size, crew)
  reports = List.filled_by(crew.size, index => {
    options_report.text(book, crew[index], plan.outcomes[index], plan.dead_ends[index])
  })

  print(reports.join("\n"))
  warn(book, plan.compiled)
  if plan.is_anyone_stuck() { 1 } else { 0 }
}

// Returns 1 if anyone's roster can't be completed, or any need is short.
fn print_filled(rules_file: cli.File, roster_file: cli.File) -> u8 {
  book = read_rules(rules_file)
  file = read_roster(book, roster_file)
  preferred = file.preferred else fail located(roster_file, Mistake {
    line: none,
    message: `add a line "prefer DUTY", to say what spare people take`,
  })

  draft = filler.fill(book.rules, book.duties.size, file.crew, file.needs, preferred)
  print(roster_report.filled_text(book, file.crew, file.needs, preferred, draft))
  warn(book, draft.plan.compiled)
  if draft.plan.is_anyone_stuck() or draft.is_short() { 1 } else { 0 }
}

fn print_next(rules_file: cli.File, roster_file: cli.File, days: BlankDays) -> u8 {
  book = read_rules(rules_file)
  file = read_roster(book, roster_file)
  crew = worked.by_crew(take file.crew) catch mistake { fail located(roster_file, mistake) }
  pasts = next_month.pasts(book.rules, crew) catch mistake { fail located(roster_file, mistake) }
  print(roster_report.next_text(book, crew, file.needs, file.preferred, pasts, days))
  warn(book, CrewTable(book.rules, book.duties.size, crew: []))
  for member in crew {
    for warning in roster_report.breach_warnings(book, member) { io.print_error(warning) }
  }

  0
}

fn run(command: Command) -> u8 {
  match command {
    :table(rules_file) => print_table(rules_file)
    :options(rules_file, roster_file) => print_options(rules_file, roster_file)
    :fill(rules_file, roster_file) => print_filled(rules_file, roster_file)
    :next(rules_file, roster_file, days) => print_next(rules_file, roster_file, days)
  }
}

fn main() -> u8 {
  command = cli.read<Command>("crew-rules") catch e { return cli.report(e) }
  run(command) catch failure {
    match failure {
      :bad_input(message) => io.report(2, "crew-rules: {system.unquoted_line(message)}")
      :output_lost(message) =>
        io.report(3, "crew-rules: output was lost: {system.unquoted_line(message)}")
    }
  }
}

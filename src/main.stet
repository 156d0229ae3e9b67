// The command line. Each command loads a diocese's folder, assesses it and writes a report.
import cli
import io
import system
import ./assessment { Diocese, assess }
import ./comparison
import ./folder
import ./history { Gaps }
import ./money { TooLarge }
import ./sheet { Problems }
import ./statement

// Shares a diocese's budget among its parishes, from their annual returns.
type Command =
  | council(folder: cli.File)           // print the finance council's comparison
  | parish(folder: cli.File, id: Text)  // print one parish's calculation

Command is cli.Cli

const exit_bad_input: u8 = 1
const exit_file_error: u8 = 2

fn run(command: Command) {
  match command {
    :council(input) => print(comparison.report(assess(folder.load(input.path()))))
    :parish(input, id) => print_statement(folder.load(input.path()), id)
  }
}

// A parish that has merged gets the statement of the one that it's now part of.
fn print_statement(diocese: Diocese, id: Str) {
  assessment = assess(diocese)
  parish = assessment.parishes.first_where(
    each => each.standing.family.members.any(member => member.id == id)
  ) else fail Problems.of("parishes.csv", "there's no parish {id} in {diocese.policy.year}")
  print(statement.report(assessment, diocese.books, parish))
}

fn print(text: Str) { io.with_stdout(add => add(text)) }

fn complain(exit_code: u8, messages: [Text]) -> u8 {
  for message in messages {
    _ = io.report(exit_code, "assess: {system.unquoted_line(message)}")
  }

  exit_code
}

fn main() -> u8 {
  command = cli.read<Command>("assess") catch e { return cli.report(e) }
  run(command) catch failure {
    return match failure {
      Problems(problems) => complain(exit_bad_input, problems.messages)
      Gaps(gaps) => complain(exit_bad_input, gaps.messages())
      TooLarge(_) => complain(exit_bad_input, ["the amounts add up to more than a trillion"])
      io.Error(e) => complain(exit_file_error, [e.unquoted()])
    }
  }

  0
}

// The command line. Each command loads a diocese's folder, assesses it and writes a report.
import cli
import io
import system
import ./assessment { Assessment, assess }
import ./comparison
import ./folder
import ./history { Gaps }
import ./money { TooLarge }
import ./sheet { Problems }

// Shares a diocese's budget among its parishes, from their annual returns.
type Command =
  | council(folder: cli.File)  // print the finance council's comparison

Command is cli.Cli

const exit_bad_input: u8 = 1
const exit_file_error: u8 = 2

fn assess_folder(input: cli.File) -> Assessment { assess(folder.load(input.path())) }

fn run(command: Command) {
  match command {
    :council(input) => print(comparison.report(assess_folder(input)))
  }
}

fn print(text: Str) { io.with_stdout(add => add(text)) }

fn complain(exit_code: u8, messages: [Text]) -> u8 {
  for message in messages {
    _ = io.report(exit_code, "assess: {system.unquoted_line(message)}")
  }

  exit_code
}

fn main() -> u8 {
  command = cli.read<Command>("assess") catch e { return cli.report(e) }
  run(command) catch failure {
    return match failure {
      Problems(problems) => complain(exit_bad_input, problems.messages)
      Gaps(gaps) => complain(exit_bad_input, gaps.messages())
      TooLarge(_) => complain(exit_bad_input, ["the amounts add up to more than a trillion"])
      io.Error(e) => complain(exit_file_error, [e.unquoted()])
    }
  }

  0
}

// The command line. Each command loads a diocese's folder, assesses it and writes a report.
import cli
import file_trees
import io
import system
import ./assessment { Assessment, assess }
import ./comparison
import ./folder
import ./history { Gaps }
import ./money { TooLarge, show }
import ./office
import ./problems { Problems }
import ./sheet { Sheet }
import ./standings { Diocese }
import ./statement

// Shares a diocese's budget among its parishes, from their annual returns.
data Options {
  issued: cli.File?,  // revise the year, and let the bills in its published comparison.csv stand
  command: Command,
}

type Command =
  | council(folder: cli.File)                 // print the finance council's comparison
  | parish(folder: cli.File, id: Text)        // print one parish's calculation
  | publish(folder: cli.File, out: cli.File)  // write every report to a new folder

Options is cli.Cli { issued as "--issued FILE", command as "COMMAND" }

const exit_bad_input: u8 = 1
const exit_file_error: u8 = 2

data NotPublished { message: Text }

fn run(options: Options) {
  var issued: Sheet? = none
  if options.issued is some(file) {
    issued = Sheet { name: file.text(), text: io.read_text(file.path()) }
  }

  match options.command {
    :council(input) => print(comparison.report(assess_with(load(input.path()), issued)))
    :parish(input, id) => print_statement(load(input.path()), issued, id)
    :publish(input, out) => publish(load(input.path()), issued, out.path())
  }
}

fn load(input: Path) -> Diocese {
  var warnings = List<Text>()
  diocese = folder.load(input, edit warnings)
  for warning in warnings { Log.line("assess: warning: {system.unquoted_line(warning)}") }
  diocese
}

fn assess_with(diocese: Diocese, issued: Sheet?) -> Assessment {
  sheet = issued else return assess(diocese)
  assess(diocese, office.read_issued(sheet, diocese.books.register, diocese.policy.year))
}

// A parish that has merged gets the statement of the one that it's now part of.
fn print_statement(diocese: Diocese, issued: Sheet?, id: Str) {
  assessment = assess_with(diocese, issued)
  parish = assessment.parishes.first_where(
    each => each.standing.family.members.any(member => member.id == id)
  ) else fail Problems.of("parishes.csv", "there's no parish {id} in {diocese.policy.year}")
  print(statement.report(assessment, diocese, parish))
}

// The folder appears whole or not at all, so it never mixes the reports of two calculations.
fn publish(diocese: Diocese, issued: Sheet?, out: Path) {
  assessment = assess_with(diocese, issued)
  options = system.TreeOptions {
    max_total_bytes: Size.largest(),
    mode: 0o666,
    allow_empty_target: true,
  }

  file_trees.save_tree_with(out, options, tree => {
    tree.add_file("comparison.txt", add => add(comparison.report(assessment)))
    tree.add_file("comparison.csv", add => add(comparison.as_spreadsheet(assessment)))
    for parish in assessment.parishes {
      text = statement.report(assessment, diocese, parish)
      tree.add_file("parishes/{parish.standing.family.head.id}.txt", add => add(text))
    }
  }) catch e {
    fail NotPublished { message: "couldn't create {out.display()}: {e}" }
  }

  print(
    "Assessed {assessment.parishes.size.with_noun("parish", "parishes")}, with a shortfall of {show(assessment.shortfall)}.\n"
  )
}

fn print(text: Str) { io.with_stdout(add => add(text)) }

fn complain(exit_code: u8, messages: [Text]) -> u8 {
  for message in messages {
    _ = io.report(exit_code, "assess: {system.unquoted_line(message)}")
  }

  exit_code
}

fn main() -> u8 {
  options = cli.read<Options>("assess") catch e { return cli.report(e) }
  run(options) catch failure {
    return match failure {
      Problems(problems) => complain(exit_bad_input, problems.messages)
      Gaps(gaps) => complain(exit_bad_input, gaps.messages())
      TooLarge(_) => complain(exit_bad_input, ["the amounts add up to more than a trillion"])
      io.Error(e) => complain(exit_file_error, [e.unquoted()])
      NotPublished(e) => complain(exit_file_error, [e.message])
    }
  }

  0
}

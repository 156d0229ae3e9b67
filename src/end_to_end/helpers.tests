// Edits the diocese in the simulated folder d, and reads what the program says of it.
import csv
import json
import server/scenarios { CommandResult, main_host, read_file, run_command, write_file }

// Changing the folder

pub fn write_return(parish: Str, lines: Str, year: Int = 2025) {
  write_file("d/returns/{year}/{parish}.csv", "account,amount\n{lines}\n")
}

pub fn write_relief(rows: Str) {
  write_file("d/relief.csv", "parish,year,percent,reason\n{rows}\n")
}

pub fn change(file: Str, from: Str, to: Str) {
  text = contents("d/{file}")
  expect text.contains(from)
  write_file("d/{file}", text.replace(from, to))
}

pub fn remove(file: Str) {
  main_host().edit_disk(disk => { _ = disk.files.swap_remove("d/{file}") })
}

fn read_policy() -> json.Tree {
  json.Tree.read_json(contents("d/policy.json")) else panic("it's well formed")
}

// The value is in JSON.
pub fn set_policy(name: Str, value: Str) {
  var policy = read_policy()
  _ = policy.put(name, json.Tree.read_json(value) else panic("it's well formed"))
  write_file("d/policy.json", policy.json())
}

// Moves the policy on a year, with this spreadsheet as last year's contributions.
pub fn start_year(year: Int, spreadsheet: Str) {
  set_policy("year", "{year}")
  write_file("d/contributions.csv", spreadsheet)
}

// Reading the answers

pub fn contents(file: Str) -> Text { read_file(file) else panic("that file was written") }

pub const assessed_four = CommandResult {
  stdout: "Assessed 4 parishes, with a shortfall of 0.00.\n",
}

pub fn refusal(messages: [Str]) -> CommandResult {
  CommandResult { exit_code: 1, stderr: messages.map(message => "assess: {message}\n").join("") }
}

// Columns are padded with spaces, so this compares only the words of a line.
pub fn has_line(report: Str, wanted: Str) -> Bool {
  report.lines().any(line => line.words().list().join(" ") == wanted)
}

// Puts a report on one line, where two spaces are the end of a paragraph.
pub fn unwrapped(report: Str) -> Text { report.replace("\n", " ") }

pub fn last_paragraph(command: Str) -> Text {
  statement = run_command(command).stdout
  last = statement.split_text("\n\n").last() else panic("a split has at least one part")
  unwrapped(last.trim())
}

pub fn ignored_relief(year: Int, parishes: Str) -> Text {
  "assess: warning: relief.csv: ignored the rows for {year}, which isn't the year that's assessed: {parishes}\n"
}

// What standard error should say of d/relief.csv, if it's written without quotes.
pub fn expected_warnings() -> Text {
  rows = (read_file("d/relief.csv") else return "").lines()[1..].map(line => line.split(',').list())
  assessed = read_policy().at("year").as_int()
  var warnings = ""
  for year in 2020..=2030 {
    var ids = List<Str>()
    for row in rows {
      if row[1] == "{year}" { ids.push_unique(row[0]) }
    }

    if not ids.is_empty() and assessed != year {
      warnings.add(ignored_relief(year, ids.join(", ")))
    }
  }

  warnings
}

// The cells of a row of comparison.csv, by their headings.
pub type Row = Map<Text, Text>

pub fn spreadsheet_rows(out: Str) -> List<Row> {
  rows = csv.rows(contents("{out}/comparison.csv"), ',') catch _ { panic("it's well formed") }
  rows[1..].map(cells => Map.of_pairs(List.filled_by(cells.size, i => (rows[0][i], cells[i]))))
}

// `issued` is a folder that was published earlier.
pub fn publish_to(out: Str, issued: Str? = none) -> List<Row> {
  option: Text = if issued is some(earlier) { " --issued {earlier}/comparison.csv" } else { "" }
  outcome = run_command("publish d {out}{option}")
  expect (outcome.exit_code, outcome.stderr) == (0, expected_warnings())
  spreadsheet_rows(out)
}

pub fn cents(row: Row, heading: Str) -> Int {
  row[heading].replace(".", "").to_int() else panic("that column holds amounts")
}

pub fn column(rows: [Row], heading: Str) -> List<Int> { rows.map(row => cents(row, heading)) }

// Reads the CSV files that people keep in spreadsheets.
import csv

// Mistakes in the input are collected, so that they can all be mended before the next run.
pub type Problems { pub readonly messages: List<Text> = [] }

pub fn Problems.new() -> Problems { Problems {} }

pub fn Problems.of(place: Str, message: Str) -> Problems {
  var problems = Problems()
  problems.add(place, message)
  problems
}

pub fn Problems.add(edit self, place: Str, message: Str) { @messages.push("{place}: {message}") }

pub fn Problems.stop_if_any(self) {
  if not @messages.is_empty() { fail self }
}

// The failure for a mistake in one row.
pub data BadRow { message: Text }

pub fn BadRow.new(message: Str) -> BadRow { BadRow { message } }

pub data Sheet { name: Text, text: Text }

// Passes each row to `handle`, and records a problem for each that can't be read or is refused.
// Every field needs its column, even an optional one, so that a misspelled heading is noticed.
pub fn Sheet.each_row<T: csv.Csv + Owned>(
  self,
  edit problems: Problems,
  handle: fn(T) fails BadRow,
) {
  {
    var reader = csv.named_reader(@text, csv.guess_separator(@text))
    reader.rename_columns(name => name.trim().lower_ascii().replace(" ", "_"))
    missing = csv.column_names<T>().filter(column => not reader.names.has(column))
    if not missing.is_empty() {
      return problems.add(@name, "the first row has no heading for {missing.join(", ")}")
    }

    while reader.next() {
      if reader.row.all(cell => cell.is_blank()) { continue }
      handle(decode<T>(reader)) catch bad { problems.add("{@name}:{reader.line}", bad.message) }
    }
  } catch e {
    problems.add("{@name}:{e.line}", "{e.kind.message()}")
  }
}

fn decode<T: csv.Csv + Owned>(reader: csv.Reader) -> T {
  reader.decode<T>(csv.RecordOptions { trim_cells: true }) catch e {
    fail BadRow("{e.column} {e.message}")
  }
}

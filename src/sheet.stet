// Reads the CSV files that people keep in spreadsheets.
import csv
import ./money { SignedAmount }
import ./problems { Mistake, Problems }
import ./split_amounts { Columns }
import ./spreadsheet

pub data Sheet { name: Text, text: Text }

fn Sheet.reader(self) -> csv.Reader {
  var reader = csv.named_reader(@text, csv.guess_separator(@text))
  reader.rename_columns(name => name.trim().lower_ascii().replace(" ", "_"))
  reader
}

// There are none if they can't be read, which `each_row` reports.
pub fn Sheet.headings(self) -> List<Text> {
  reader = @reader() catch _ { return [] }
  reader.names
}

// Passes each row to `handle`, and records a problem for each that can't be read or is refused.
// Every field needs its column, even an optional one, so that a misspelled heading is noticed.
// `more_columns` are any others that `handle` reads from the cells.
pub fn Sheet.each_row<T: csv.Csv + Owned>(
  self,
  edit problems: Problems,
  more_columns: [Text] = [],
  handle: fn(T, Cells) fails Mistake,
) {
  {
    var reader = @reader()
    needed = csv.column_names<T>() + more_columns
    missing = needed.filter(column => not reader.names.has(column))
    if not missing.is_empty() {
      return problems.add(@name, "the first row has no heading for {missing.join(", ")}")
    }

    lines = @text.lines()
    while reader.next() {
      if reader.row.all(cell => cell.is_blank()) { continue }
      source = lines[reader.line - 1..].first_items(1 + reader.row.sum(cell => cell.count("\n")))
      cells = Cells { row: reader.row, source, columns: Columns { headings: reader.names, needed } }
      handle(decode<T>(reader), cells) catch mistake {
        problems.add("{@name}:{reader.line}", mistake.message)
      }
    }
  } catch e {
    may_be_split = e.kind is :wrong_cell_count and spreadsheet.is_published(@headings())
    advice = if may_be_split { "; if an amount has a comma, put it in quotes" } else { "" }
    problems.add("{@name}:{e.line}", "{e.kind.message()}{advice}")
  }
}

fn decode<T: csv.Csv + Owned>(reader: csv.Reader) -> T {
  reader.decode<T>(csv.RecordOptions { trim_cells: true }) catch e {
    fail Mistake("{e.column} {e.message}")
  }
}

// A row, with the lines that it was read from. Amounts are read from this, since one cell isn't
// enough to tell 99 from 99,000.
pub type Cells { row: [Text], source: [Str], columns: Columns }

fn Cells.column(self, heading: Str) -> Size {
  @columns.headings.find_where(each => each == heading) else panic("it's one of the needed columns")
}

pub fn Cells.is_blank(self, heading: Str) -> Bool { @row[@column(heading)].is_blank() }

pub fn Cells.amount(self, heading: Str) -> SignedAmount {
  column = @column(heading)
  if split_amounts.find(@row, @source, @columns, column) is some(joined) {
    fail Mistake(
      "{joined} may be one amount or two cells; if it's one, put it in quotes, and if it's two, add .00 to the first"
    )
  }

  written = @row[column].trim()
  money.parse(written) else fail Mistake("\"{written}\" isn't an amount such as 1,234.50")
}

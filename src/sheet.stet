// Reads the CSV files that people keep in spreadsheets.
import csv
import ./money { SignedAmount }

// Mistakes in the input are collected, so that they can all be mended before the next run.
pub type Problems { pub readonly messages: List<Text> = [] }

pub fn Problems.new() -> Problems { Problems {} }

pub fn Problems.of(place: Str, message: Str) -> Problems {
  var problems = Problems()
  problems.add(place, message)
  problems
}

pub fn Problems.add(edit self, place: Str, message: Str) { @messages.push("{place}: {message}") }

pub fn Problems.stop_if_any(self) {
  if not @messages.is_empty() { fail self }
}

// The failure for a mistake in one row.
pub data BadRow { message: Text }

pub fn BadRow.new(message: Str) -> BadRow { BadRow { message } }

pub data Sheet { name: Text, text: Text }

fn Sheet.reader(self) -> csv.Reader {
  var reader = csv.named_reader(@text, csv.guess_separator(@text))
  reader.rename_columns(name => name.trim().lower_ascii().replace(" ", "_"))
  reader
}

// There are none if they can't be read, which `each_row` reports.
pub fn Sheet.headings(self) -> List<Text> {
  reader = @reader() catch _ { return [] }
  reader.names
}

// Passes each row to `handle`, and records a problem for each that can't be read or is refused.
// Every field needs its column, even an optional one, so that a misspelled heading is noticed.
// `more_columns` are any others that `handle` reads from the cells. A sheet that `is_published` was
// written by this program with every cell in place, so a split amount makes its row too long.
pub fn Sheet.each_row<T: csv.Csv + Owned>(
  self,
  edit problems: Problems,
  more_columns: [Text] = [],
  is_published: Bool = false,
  handle: fn(T, Cells) fails BadRow,
) {
  {
    var reader = @reader()
    needed = csv.column_names<T>() + more_columns
    missing = needed.filter(column => not reader.names.has(column))
    if not missing.is_empty() {
      return problems.add(@name, "the first row has no heading for {missing.join(", ")}")
    }

    lines = @text.lines()
    while reader.next() {
      if reader.row.all(cell => cell.is_blank()) { continue }
      source = lines[reader.line - 1..].first_items(1 + reader.row.sum(cell => cell.count("\n")))
      cells = Cells { row: reader.row, headings: reader.names, needed, source, is_published }
      handle(decode<T>(reader), cells) catch bad {
        problems.add("{@name}:{reader.line}", bad.message)
      }
    }
  } catch e {
    may_be_split = is_published and e.kind is :wrong_cell_count
    advice = if may_be_split { "; if an amount has a comma, put it in quotes" } else { "" }
    problems.add("{@name}:{e.line}", "{e.kind.message()}{advice}")
  }
}

fn decode<T: csv.Csv + Owned>(reader: csv.Reader) -> T {
  reader.decode<T>(csv.RecordOptions { trim_cells: true }) catch e {
    fail BadRow("{e.column} {e.message}")
  }
}

// A row, with the lines that it was read from. Amounts are read from this, since one cell isn't
// enough to tell 99 from 99,000. A column that isn't `needed` is spare.
pub type Cells { row: [Text], headings: [Text], needed: [Text], source: [Str], is_published: Bool }

fn Cells.column(self, heading: Str) -> Size {
  @headings.find_where(each => each == heading) else panic("it's one of the needed columns")
}

pub fn Cells.is_blank(self, heading: Str) -> Bool { @row[@column(heading)].is_blank() }

pub fn Cells.amount(self, heading: Str) -> SignedAmount {
  column = @column(heading)
  if not @is_published and @find_split(column) is some(joined) {
    fail BadRow(
      "{joined} may be one amount or two cells; if it's one, put it in quotes, and if it's two, add .00 to the first"
    )
  }

  written = @row[column].trim()
  money.parse(written) else fail BadRow("\"{written}\" isn't an amount such as 1,234.50")
}

// Returns two cells that may be one amount, if their being split would change what's read here.
fn Cells.find_split(self, column: Size) -> Text? {
  for at in 0..@row.size - 1 {
    if (at == column or @may_shift(at, column)) and @split_amount(at) is some(joined) {
      return joined
    }
  }

  none
}

// A split in a spare column moves the cells after it to the right. But an amount that's under the
// last heading hasn't moved, or the row would be too long.
fn Cells.may_shift(self, at: Size, amount_column: Size) -> Bool {
  not @needed.has(@headings[at])
    and @headings[at..].any(heading => @needed.has(heading))
    and amount_column < @headings.size - 1
}

const around_amount = ascii_set("() \t")

pub fn may_be_one_amount(joined: Str) -> Bool {
  money.parse(joined.trim_chars(around_amount)) is not none
}

// Returns this cell and the next, if all that's between them could be a comma between thousands.
fn Cells.split_amount(self, at: Size) -> Text? {
  joined = "{@row[at]},{@row[at + 1]}"
  if not may_be_one_amount(joined) { return none }

  // With quotes or another separator, the two aren't written like this.
  if @source.any(line => line.contains(joined)) { joined.trim() } else { none }
}

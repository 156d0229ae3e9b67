// Reads the CSV files that people keep in spreadsheets.
import csv
import extra/multi_search
import ./money { SignedAmount, may_be_one_amount }
import ./spreadsheet

// Mistakes in the input are collected, so that they can all be mended before the next run.
pub type Problems { pub readonly messages: List<Text> = [] }

pub fn Problems.new() -> Problems { Problems {} }

pub fn Problems.of(place: Str, message: Str) -> Problems {
  var problems = Problems()
  problems.add(place, message)
  problems
}

pub fn Problems.add(edit self, place: Str, message: Str) { @messages.push("{place}: {message}") }

pub fn Problems.stop_if_any(self) {
  if not @messages.is_empty() { fail self }
}

// The failure for a mistake in one row.
pub data BadRow { message: Text }

pub fn BadRow.new(message: Str) -> BadRow { BadRow { message } }

pub data Sheet { name: Text, text: Text }

fn Sheet.reader(self) -> csv.Reader {
  var reader = csv.named_reader(@text, csv.guess_separator(@text))
  reader.rename_columns(name => name.trim().lower_ascii().replace(" ", "_"))
  reader
}

// There are none if they can't be read, which `each_row` reports.
pub fn Sheet.headings(self) -> List<Text> {
  reader = @reader() catch _ { return [] }
  reader.names
}

// Passes each row to `handle`, and records a problem for each that can't be read or is refused.
// Every field needs its column, even an optional one, so that a misspelled heading is noticed.
// `more_columns` are any others that `handle` reads from the cells.
pub fn Sheet.each_row<T: csv.Csv + Owned>(
  self,
  edit problems: Problems,
  more_columns: [Text] = [],
  handle: fn(T, Cells) fails BadRow,
) {
  {
    var reader = @reader()
    needed = csv.column_names<T>() + more_columns
    missing = needed.filter(column => not reader.names.has(column))
    if not missing.is_empty() {
      return problems.add(@name, "the first row has no heading for {missing.join(", ")}")
    }

    lines = @text.lines()
    while reader.next() {
      if reader.row.all(cell => cell.is_blank()) { continue }
      source = lines[reader.line - 1..].first_items(1 + reader.row.sum(cell => cell.count("\n")))
      cells = Cells { row: reader.row, headings: reader.names, needed, source }
      handle(decode<T>(reader), cells) catch bad {
        problems.add("{@name}:{reader.line}", bad.message)
      }
    }
  } catch e {
    may_be_split = e.kind is :wrong_cell_count and spreadsheet.is_published(@headings())
    advice = if may_be_split { "; if an amount has a comma, put it in quotes" } else { "" }
    problems.add("{@name}:{e.line}", "{e.kind.message()}{advice}")
  }
}

fn decode<T: csv.Csv + Owned>(reader: csv.Reader) -> T {
  reader.decode<T>(csv.RecordOptions { trim_cells: true }) catch e {
    fail BadRow("{e.column} {e.message}")
  }
}

// A row, with the lines that it was read from. Amounts are read from this, since one cell isn't
// enough to tell 99 from 99,000. A column that isn't `needed` is spare.
pub type Cells { row: [Text], headings: [Text], needed: [Text], source: [Str] }

fn Cells.column(self, heading: Str) -> Size {
  @headings.find_where(each => each == heading) else panic("it's one of the needed columns")
}

pub fn Cells.is_blank(self, heading: Str) -> Bool { @row[@column(heading)].is_blank() }

pub fn Cells.amount(self, heading: Str) -> SignedAmount {
  column = @column(heading)
  if @find_split(column) is some(joined) {
    fail BadRow(
      "{joined} may be one amount or two cells; if it's one, put it in quotes, and if it's two, add .00 to the first"
    )
  }

  written = @row[column].trim()
  money.parse(written) else fail BadRow("\"{written}\" isn't an amount such as 1,234.50")
}

// Returns two cells that may be one amount, if their being split would change what's read here.
fn Cells.find_split(self, column: Size) -> Text? {
  // There, a split makes the row too long, and small amounts with no cents would look like one.
  if spreadsheet.is_published(@headings) { return none }

  // A split in a spare column moves the needed cells after it to the right. But an amount that's
  // under the last heading hasn't moved, or the row would be too long.
  last_needed =
    @headings.find_last_where(each => @needed.has(each)) else panic("this one is needed")
  may_have_moved = column < @headings.size - 1

  var pairs = List<Text>()
  for at in 0..@row.size - 1 {
    if at == column or (may_have_moved and at < last_needed and not @needed.has(@headings[at])) {
      joined = "{@row[at]},{@row[at + 1]}"
      if may_be_one_amount(joined) { pairs.push(joined) }
    }
  }

  // With quotes or another separator, the two aren't written like this.
  (try first_found(pairs, @source)).trim()
}

// Looks for all of the parts in one pass, since a wide row may have thousands.
fn first_found(parts: [Text], lines: [Str]) -> Text? {
  if parts.is_empty() { return none }

  searcher = multi_search.compile_stream(parts.map(part => part.bytes))
    else panic("no part is empty, and no row runs to gigabytes")
  var search = searcher.start(List.filled(parts.size, true)), skipped = List<u8>()
  search.push(lines.join("\n"))
  search.finish()
  parts[try search.next(searcher, edit skipped)]
}

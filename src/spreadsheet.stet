// The format of the published spreadsheet, comparison.csv. The program writes it, and reads it back
// as the issued file and as next year's contributions.csv.
import csv
import ./money { Money, may_be_one_amount }

// The first four columns and the last are those of contributions.csv.
pub data Row is csv.Csv {
  parish: Text,
  year: Int,
  contribution: Money,
  relief: Money,
  name: Text,
  average_income: Money,
  banded_amount: Money,
  first_share: Money,
  cap: Money,
  cut_by_cap: Money,
  redistributed: Money,  // both rounds, and what the minimum added or took off
  last_contribution: Money,
  notes: Text,
  brought_forward: Money,
  billed: Money,
  carried_forward: Money,
}

const own_headings: List<Text> = csv.column_names<Row>()

// Whether a file with these headings is the spreadsheet, with no column added, moved or renamed.
// Every cell of that was written, so a row in which an amount has been split is too long.
pub fn is_published(headings: [Text]) -> Bool { headings == own_headings }

pub fn text(rows: [Row]) -> Text {
  // The ids are :general, so that one such as 007 is written as it is, and reads back.
  var writer = csv.Writer.for_people(',', [:general])
  writer.write_header<Row>()

  // Without a byte-order mark, Excel garbles accented names.
  var written = "\u{feff}{writer.take_text()}"
  for row in rows { written.add(row.line(edit writer)) }
  written
}

// A name such as 12 needs quotes before an income such as 500.00, or the row would be refused as a
// split amount once the office has added a column. A csv.Writer can't be told to quote a cell, and
// quotes some rows throughout, so the quotes go in only where it has left both cells bare.
fn Row.line(self, edit writer: csv.Writer) -> Text {
  writer.write_record(self) catch _ { panic("the header was written from the same type") }
  line = writer.take_text()
  bare = "{@name},{@average_income}"
  if not may_be_one_amount(bare) { return line }
  line.replace(",{bare},", ",\"{@name}\",{@average_income},")
}

// Looks for an amount such as 99,000 that was typed without quotes, and so was read as two cells.
// A row with a spare column can hold both halves without being too long.
import extra/multi_search
import ./money { may_be_one_amount }
import ./spreadsheet

// A sheet's columns. One that isn't `needed` is spare.
pub data Columns { headings: [Text], needed: [Text] }

// Returns two cells that may be one amount, if their being split would change what's read from
// `column`. `source` is the lines that the row was read from.
pub fn find(row: [Text], source: [Str], columns: Columns, column: Size) -> Text? {
  // In the published spreadsheet a split makes the row too long, and small amounts that have lost
  // their cents would look like one.
  if spreadsheet.is_published(columns.headings) { return none }

  // With quotes or another separator, the two aren't written like this in the source.
  (try first_found(suspects(row, columns, column), source)).trim()
}

// The pairs of neighboring cells that would make an amount, each joined by a comma.
fn suspects(row: [Text], columns: Columns, column: Size) -> List<Text> {
  Columns { headings, needed } = columns

  // A split in a spare column moves the needed cells after it to the right. But an amount that's
  // under the last heading hasn't moved, or the row would be too long.
  last_needed = headings.find_last_where(each => needed.has(each)) else panic("this one is needed")
  may_have_moved = column < headings.size - 1

  var pairs = List<Text>()
  for at in 0..row.size - 1 {
    if at == column or (may_have_moved and at < last_needed and not needed.has(headings[at])) {
      joined = "{row[at]},{row[at + 1]}"
      if may_be_one_amount(joined) { pairs.push(joined) }
    }
  }

  pairs
}

// Looks for all of the parts in one pass, since a wide row may have thousands.
fn first_found(parts: [Text], lines: [Str]) -> Text? {
  if parts.is_empty() { return none }

  searcher = multi_search.compile_stream(parts.map(part => part.bytes))
    else panic("no part is empty, and no row runs to gigabytes")
  var search = searcher.start(List.filled(parts.size, true)), skipped = List<u8>()
  search.push(lines.join("\n"))
  search.finish()
  parts[try search.next(searcher, edit skipped)]
}

// Reads the finance office's own lists: parishes, past contributions, issued bills, relief and
// estimates.
import csv
import ./assessment { Hardship, LastYear }
import ./estimates { OfficeEstimate }
import ./money { Amount, Percent, Rate }
import ./problems { Mistake, Problems }
import ./register { Merger, Parish, ParishId, Register, Year }
import ./sheet { Cells, Sheet }

type Words = Text where not it.is_blank(), "can't be blank"

data ParishRow is csv.Csv {
  parish: ParishId,
  name: Words,
  first_year: Year?,
  last_year: Year?,
  merged_into: ParishId?,
}

// Only `year` is checked as these are decoded, since a row for another year is ignored.
data ContributionRow is csv.Csv { parish: Text, year: Year, contribution: Text, relief: Text? }
data IssuedRow is csv.Csv { parish: Text, year: Year }
data HardshipRow is csv.Csv { parish: Text, year: Year, percent: Text, reason: Text }
data EstimateRow is csv.Csv { parish: Text, year: Year, assessable_income: Text, reason: Text }

// Fails with Problems, since no other file can be checked without the register.
pub fn read_register(sheet: Sheet) -> Register {
  var problems = Problems(), parishes = List<Parish>()
  sheet.each_row<ParishRow>(edit problems, (row, _) => {
    merger: Merger? = match (row.last_year, row.merged_into) {
      (some(last_year), some(into)) => Merger { last_year, into }
      (none, none) => none
      else => fail Mistake("last_year and merged_into have to be given together")
    }

    parishes.push(Parish { id: row.parish, name: row.name, first_year: row.first_year, merger })
  })

  problems.stop_if_any()

  Register(parishes) catch e { fail Problems.of(sheet.name, "{e.parish} {e.flaw.message}") }
}

// Each parish that was open in `year` needs a row, or its limit on increases would silently go.
pub fn read_contributions(
  sheet: Sheet,
  register: Register,
  year: Int,
  edit problems: Problems,
) -> Map<ParishId, LastYear> {
  var found = Map<ParishId, LastYear>()
  has_balances = has_settling_column(
    sheet,
    "carried_forward",
    "the balances that were carried forward, or over a blank column if there are none",
    edit problems,
  )
  more_columns: List<Text> = if has_balances { ["carried_forward"] } else { [] }
  sheet.each_row<ContributionRow>(edit problems, more_columns, (row, cells) => {
    if row.year != year { return }
    id = open_parish(register, row.parish, row.year)
    if found.has(id) { fail repeated(id, row.year) }
    has_balance = has_balances and not cells.is_blank("carried_forward")
    found[id] = LastYear {
      contribution: read_amount(cells, "contribution"),
      relief: if row.relief is none { 0 } else { read_amount(cells, "relief") },
      carried_forward: if has_balance { cells.amount("carried_forward") } else { 0 },
    }
  })

  for id, parish in register.parishes {
    if parish.is_open(year) and not found.has(id) {
      problems.add(sheet.name, "{id} needs a contribution for {year}, even if it was 0")
    }
  }

  found
}

// The bills in a published comparison.csv. One from before there were balances has no `billed`,
// since its bills were its contributions. Fails with every problem that it finds.
pub fn read_issued(sheet: Sheet, register: Register, year: Year) -> Map<ParishId, Amount> {
  var problems = Problems(), bills = Map<ParishId, Amount>(), listed = Set<ParishId>()
  has_bills = has_settling_column(sheet, "billed", "the bills that were issued", edit problems)
  problems.stop_if_any()

  heading: Text = if has_bills { "billed" } else { "contribution" }
  sheet.each_row<IssuedRow>(edit problems, [heading], (row, cells) => {
    if row.year != year { return }
    id = open_parish(register, row.parish, row.year)
    if listed.has(id) { fail repeated(id, row.year) }
    listed.add(id)
    if cells.is_blank(heading) { fail Mistake("for {id}, {heading} can't be blank") }
    bills[id] = read_amount(cells, heading) catch mistake {
      fail Mistake("for {id}, {mistake.message}")
    }
  })

  for id, parish in register.parishes {
    if parish.is_open(year) and not listed.has(id) {
      problems.add(sheet.name, "{id} needs a bill for {year}, even if it was 0")
    }
  }

  problems.stop_if_any()

  bills
}

const settling_words: List<Text> = ["bill", "carried", "forward", "balance"]

// A sheet may lack this column only if no heading is about bills or balances. Otherwise the column
// was probably renamed, and going on without it would change the bills.
fn has_settling_column(sheet: Sheet, heading: Text, holds: Str, edit problems: Problems) -> Bool {
  headings = sheet.headings()
  if headings.has(heading) { return true }

  clues = headings.filter(each => settling_words.any(word => each.contains(word)))
  if not clues.is_empty() {
    problems.add(
      sheet.name,
      "the first row mentions bills or balances ({clues.join(", ")}) but has no heading for {heading}; put that over {holds}",
    )
  }

  false
}

// The office keeps old rows here, so a row for another year isn't a problem. But its year may have
// been mistyped, so it gets a warning.
pub fn read_hardships(
  sheet: Sheet,
  register: Register,
  year: Year,
  edit problems: Problems,
  edit warnings: List<Text>,
) -> Map<ParishId, Hardship> {
  var found = Map<ParishId, Hardship>(), ignored = Map<Year, Set<Text>>()
  sheet.each_row<HardshipRow>(edit problems, (row, _) => {
    if row.year != year {
      ignored.get_or_insert(row.year, Set())
        .add(if row.parish.is_empty() { "(blank)" } else { row.parish })
      return
    }

    id = open_parish(register, row.parish, row.year)
    if found.has(id) { fail repeated(id, row.year) }
    percent = read_percent(row.percent) else fail Mistake("percent must be 0 to 100")
    found[id] = Hardship { percent, reason: read_reason(row.reason) }
  })

  for other in ignored.keys().sorted() {
    parishes = ignored[other].keys().join(", ")
    warnings.push(
      "{sheet.name}: ignored the rows for {other}, which isn't the year that's assessed: {parishes}"
    )
  }

  found
}

pub fn read_estimates(
  sheet: Sheet,
  register: Register,
  last_year: Year,
  edit problems: Problems,
) -> Map<(ParishId, Year), OfficeEstimate> {
  var found = Map<(ParishId, Year), OfficeEstimate>()
  sheet.each_row<EstimateRow>(edit problems, (row, cells) => {
    if row.year > last_year { return }
    id = open_parish(register, row.parish, row.year)
    if found.has((id, row.year)) { fail repeated(id, row.year) }
    assessable = read_amount(cells, "assessable_income")
    if assessable == 0 { fail Mistake("a missing return can't be estimated as zero") }
    found[(id, row.year)] = OfficeEstimate { assessable, reason: read_reason(row.reason) }
  })

  found
}

pub fn open_parish(register: Register, written: Str, year: Year) -> ParishId {
  if written.is_empty() { fail Mistake("parish can't be blank") }

  unknown = Mistake("{written} isn't in parishes.csv")
  id = ParishId.of(written) else fail unknown
  parish = register.parishes.get(id) else fail unknown
  if not parish.is_open(year) {
    fail Mistake("parishes.csv says that {id} isn't open in {year}")
  }

  id
}

fn repeated(id: ParishId, year: Year) -> Mistake { Mistake("{id} already has a row for {year}") }

fn read_amount(cells: Cells, heading: Str) -> Amount {
  Amount.of(cells.amount(heading)) else fail Mistake("{heading} can't be negative")
}

fn read_percent(text: Str) -> Percent? { Percent.of(try Rate.read(text.trim_suffix("%"))) }

// Digits alone may be the end of a number with a decimal comma, as in 12,5.
fn read_reason(text: Str) -> Words {
  reason = Words.of(text) else fail Mistake("reason can't be blank")
  if money.is_digits(reason) {
    fail Mistake(
      "reason can't be only digits; if they're decimals, write them after a point, as in 12.5"
    )
  }

  reason
}

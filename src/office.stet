// Reads the finance office's own lists: parishes, past contributions, issued bills, relief and
// estimates.
import csv
import ./estimates { OfficeEstimate }
import ./money { Amount, Percent, Rate, SignedAmount }
import ./problems { Mistake, Problems }
import ./register { Merger, Parish, ParishId, Register, Year }
import ./sheet { Cells, Sheet }
import ./standings { Hardship, LastYear }

type Words = Text where not it.is_blank(), "can't be blank"

data ParishRow is csv.Csv {
  parish: ParishId,
  name: Words,
  first_year: Year?,
  last_year: Year?,
  merged_into: ParishId?,
}

// Only `year` is checked as these are decoded, since a row for another year is ignored.
data ContributionRow is csv.Csv { parish: Text, year: Year, contribution: Text, relief: Text? }
data IssuedRow is csv.Csv { parish: Text, year: Year }
data HardshipRow is csv.Csv { parish: Text, year: Year, percent: Text, reason: Text }
data EstimateRow is csv.Csv { parish: Text, year: Year, assessable_income: Text, reason: Text }

// Fails with Problems, since no other file can be checked without the register.
pub fn read_register(sheet: Sheet) -> Register {
  var problems = Problems(), parishes = List<Parish>()
  sheet.each_row<ParishRow>(edit problems, (row, _) => {
    merger: Merger? = match (row.last_year, row.merged_into) {
      (some(last_year), some(into)) => Merger { last_year, into }
      (none, none) => none
      else => fail Mistake("last_year and merged_into have to be given together")
    }

    parishes.push(Parish { id: row.parish, name: row.name, first_year: row.first_year, merger })
  })

  problems.stop_if_any()

  Register(parishes) catch e { fail Problems.of(sheet.name, "{e.parish} {e.flaw.message}") }
}

// Each parish that was open in `year` needs a row, or its limit on increases would silently go.
pub fn read_contributions(
  sheet: Sheet,
  register: Register,
  year: Int,
  edit problems: Problems,
) -> Map<ParishId, LastYear> {
  balances = find_column(sheet, :carried_forward) catch mistake {
    problems.add(sheet.name, mistake.message)
    none
  }

  var found = Map<ParishId, LastYear>(), roll = Roll { register, year }
  more_columns: List<Text> = if balances is some(heading) { [heading] } else { [] }
  sheet.each_row<ContributionRow>(edit problems, more_columns, (row, cells) => {
    id = roll.parish_of(row.parish, row.year) else return
    found[id] = LastYear {
      contribution: read_amount(cells, "contribution"),
      relief: if row.relief is none { 0 } else { read_amount(cells, "relief") },
      carried_forward: read_balance(cells, balances),
    }

    // A mistake in these amounts doesn't name the parish, so it's reported as missing too.
    roll.tick(id)
  })

  roll.report_missing(sheet, "a contribution", edit problems)
  found
}

// The bills in a published comparison.csv. One from before there were balances has no `billed`,
// since its bills were its contributions. Fails with every problem that it finds.
pub fn read_issued(sheet: Sheet, register: Register, year: Year) -> Map<ParishId, Amount> {
  billed = find_column(sheet, :billed) catch mistake {
    fail Problems.of(sheet.name, mistake.message)
  }

  var problems = Problems(), bills = Map<ParishId, Amount>(), roll = Roll { register, year }
  heading: Text = billed else "contribution"
  sheet.each_row<IssuedRow>(edit problems, [heading], (row, cells) => {
    id = roll.parish_of(row.parish, row.year) else return

    // A mistake in the bill names the parish, so it needn't be reported as missing too.
    roll.tick(id)
    bills[id] = read_bill(cells, heading) catch mistake {
      fail Mistake("for {id}, {mistake.message}")
    }
  })

  roll.report_missing(sheet, "a bill", edit problems)
  problems.stop_if_any()

  bills
}

// Checks that a sheet has one row of this year for each parish that's open then, and no other.
type Roll { register: read Register, year: Int, ticked: Set<ParishId> = Set() }

// Returns none for a row of another year, which is ignored.
fn Roll.parish_of(self, written: Str, year: Year) -> ParishId? {
  if year != @year { return none }
  id = open_parish(@register, written, year)
  if @ticked.has(id) { fail repeated(id, year) }
  id
}

fn Roll.tick(edit self, id: ParishId) { @ticked.add(id) }

fn Roll.report_missing(self, sheet: Sheet, needed: Str, edit problems: Problems) {
  for id, parish in @register.parishes {
    if parish.is_open(@year) and not @ticked.has(id) {
      problems.add(sheet.name, "{id} needs {needed} for {@year}, even if it was 0")
    }
  }
}

// The columns that a sheet from before there were balances doesn't have.
table OptionalColumn | holds: Str {
  billed             | "the bills that were issued"
  carried_forward    | "the balances that were carried forward, or over a blank column if there are none"
}

const settling_words: List<Text> = ["bill", "carried", "forward", "balance"]

// A sheet may lack the column only if no heading is about bills or balances. Otherwise this fails,
// since the column was probably renamed, and going on without it would change the bills.
fn find_column(sheet: Sheet, column: OptionalColumn) -> Text? {
  headings = sheet.headings()
  if headings.has(column.name) { return column.name }

  clues = headings.filter(each => settling_words.any(word => each.contains(word)))
  if clues.is_empty() { return none }

  fail Mistake(
    "the first row mentions bills or balances ({clues.join(", ")}) but has no heading for {column.name}; put that over {column.holds}"
  )
}

// The office keeps old rows here, so a row for another year isn't a problem. But its year may have
// been mistyped, so it gets a warning.
pub fn read_hardships(
  sheet: Sheet,
  register: Register,
  year: Year,
  edit problems: Problems,
  edit warnings: List<Text>,
) -> Map<ParishId, Hardship> {
  var found = Map<ParishId, Hardship>(), ignored = Map<Year, Set<Text>>()
  sheet.each_row<HardshipRow>(edit problems, (row, _) => {
    if row.year != year {
      ignored.get_or_insert(row.year, Set())
        .add(if row.parish.is_empty() { "(blank)" } else { row.parish })
      return
    }

    id = open_parish(register, row.parish, row.year)
    if found.has(id) { fail repeated(id, row.year) }
    percent = read_percent(row.percent) else fail Mistake("percent must be 0 to 100")
    found[id] = Hardship { percent, reason: read_reason(row.reason) }
  })

  for other in ignored.keys().sorted() {
    parishes = ignored[other].keys().join(", ")
    warnings.push(
      "{sheet.name}: ignored the rows for {other}, which isn't the year that's assessed: {parishes}"
    )
  }

  found
}

pub fn read_estimates(
  sheet: Sheet,
  register: Register,
  last_year: Year,
  edit problems: Problems,
) -> Map<(ParishId, Year), OfficeEstimate> {
  var found = Map<(ParishId, Year), OfficeEstimate>()
  sheet.each_row<EstimateRow>(edit problems, (row, cells) => {
    if row.year > last_year { return }
    id = open_parish(register, row.parish, row.year)
    if found.has((id, row.year)) { fail repeated(id, row.year) }
    assessable = read_amount(cells, "assessable_income")
    if assessable == 0 { fail Mistake("a missing return can't be estimated as zero") }
    found[(id, row.year)] = OfficeEstimate { assessable, reason: read_reason(row.reason) }
  })

  found
}

pub fn open_parish(register: Register, written: Str, year: Year) -> ParishId {
  if written.is_empty() { fail Mistake("parish can't be blank") }

  unknown = Mistake("{written} isn't in parishes.csv")
  id = ParishId.of(written) else fail unknown
  parish = register.parishes.get(id) else fail unknown
  if not parish.is_open(year) {
    fail Mistake("parishes.csv says that {id} isn't open in {year}")
  }

  id
}

fn repeated(id: ParishId, year: Year) -> Mistake { Mistake("{id} already has a row for {year}") }

fn read_amount(cells: Cells, heading: Str) -> Amount {
  Amount.of(cells.amount(heading)) else fail Mistake("{heading} can't be negative")
}

fn read_bill(cells: Cells, heading: Str) -> Amount {
  if cells.is_blank(heading) { fail Mistake("{heading} can't be blank") }
  read_amount(cells, heading)
}

// A balance is zero if it's blank, or if the sheet has no column for it.
fn read_balance(cells: Cells, column: Text?) -> SignedAmount {
  heading = column else return 0
  if cells.is_blank(heading) { 0 } else { cells.amount(heading) }
}

fn read_percent(text: Str) -> Percent? { Percent.of(try Rate.read(text.trim_suffix("%"))) }

// Digits alone may be the end of a number with a decimal comma, as in 12,5.
fn read_reason(text: Str) -> Words {
  reason = Words.of(text) else fail Mistake("reason can't be blank")
  if money.is_digits(reason) {
    fail Mistake(
      "reason can't be only digits; if they're decimals, write them after a point, as in 12.5"
    )
  }

  reason
}

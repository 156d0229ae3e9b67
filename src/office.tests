fn sheet(text: Str) -> Sheet { Sheet { name: "f", text } }

// The parish b merged into a after 2025.
fn register(more_rows: Str = "") -> Register {
  read_register(
    sheet("parish,name,first_year,last_year,merged_into\na,A,,,\nb,B,,2025,a\n{more_rows}")
  )
}

fn complaints(read: fn(edit Problems) fails Problems) -> Text {
  var problems = Problems()
  read(edit problems) catch stopped { problems = stopped }
  problems.messages.join("\n")
}

test "a mistake in the register is named" {
  (row, expected) = each(
    ("c,C,,2024,", "f:4: last_year and merged_into have to be given together"),
    ("c,C,,2024,x", "f: c merged into a parish that isn't listed"),
    ("c,,,,", "f:4: name can't be blank"),
    ("c,C,25,,", "f:4: first_year must be 1000 to 9999"),
    (
      "../c,C,,,",
      "f:4: parish must be lower-case letters, digits and inner hyphens, such as st-anne",
    ),
  )
  expect complaints(_ => { _ = register(row) }) == expected
}

fn contributions(rows: Str, edit problems: Problems) -> Map<ParishId, LastYear> {
  read_contributions(
    sheet("parish,year,contribution,relief\n{rows}"),
    register(),
    2026,
    edit problems,
  )
}

fn hardships(rows: Str, edit problems: Problems) -> Map<ParishId, Hardship> {
  var warnings = List<Text>()
  read_hardships(
    sheet("parish,year,percent,reason\n{rows}"),
    register(),
    2027,
    edit problems,
    edit warnings,
  )
}

fn estimates(rows: Str, edit problems: Problems) -> Map<(ParishId, Year), OfficeEstimate> {
  read_estimates(
    sheet("parish,year,assessable_income,reason\n{rows}"),
    register(),
    2025,
    edit problems,
  )
}

test "only the rows for the right years are used" {
  var problems = Problems()
  expect contributions("a,2025,1,\na,2026,$20,5", edit problems).values()
    == [LastYear { contribution: 20, relief: 5 }]
  expect hardships("a,2026,50,fire\na,2027,12.5%,roof", edit problems).values()
    == [Hardship { percent: 12.5, reason: "roof" }]
  expect estimates("b,2025,9,bank\na,2026,1,bank", edit problems).keys() == [("b", 2025)]
  expect problems.messages.is_empty()
}

test "an unfinished row for next year's relief doesn't stop this year's assessment" {
  expect complaints(problems => { _ = hardships("a,2028,10,", edit problems) }) == ""
}

test "a row for another year is ignored, whatever else it holds" {
  parish = each("a", "b", "unknown", "St Anne", "")
  row = "{parish},2030,{each("", "n/a", "-1", "540")},{each("", "later", "600")}\n"
  var problems = Problems()
  expect contributions("{row}{row}a,2026,1,", edit problems).values()
    == [LastYear { contribution: 1 }]
  expect hardships(row + row, edit problems).is_empty()
  expect estimates(row + row, edit problems).is_empty()
  expect problems.messages == []
}

test "a parish that had full relief isn't taken for a split amount" {
  var problems = Problems()
  expect contributions("a,2026,0,850", edit problems).values()
    == [LastYear { contribution: 0, relief: 850 }]
}

test "last year's contributions have to be complete" {
  (rows, expected) = each(
    ("a,2025,1,", "f: a needs a contribution for 2026, even if it was 0"),
    ("a,2026,1,\na,2026,1,", "f:3: a already has a row for 2026"),
    ("a,2026,1,\nx,2026,1,", "f:3: x isn't in parishes.csv"),
  )
  expect complaints(problems => { _ = contributions(rows, edit problems) }) == expected
}

test "a contribution that can't be read leaves its parish without one" {
  expect complaints(problems => { _ = contributions("a,2026,-1,", edit problems) })
    == "f:2: contribution can't be negative\nf: a needs a contribution for 2026, even if it was 0"
  expect complaints(problems => { _ = contributions("a,2026,-1,\na,2026,1,", edit problems) })
    == "f:2: contribution can't be negative"
}

// The balance in a sheet of one row, or else its first problem.
fn balance(headings: Str, cells: Str) -> Text {
  var problems = Problems()
  text = "parish,year,contribution,relief,{headings}\na,2026,1.00,,{cells}"
  found = read_contributions(sheet(text), register(), 2026, edit problems)
  problems.messages.first() else "{found["a"].carried_forward}"
}

test "a balance has either sign, and is zero if it's blank or has no column" {
  expect balance("carried_forward", `"1,500.25"`) == "1500.25"
  expect balance("Carried forward", each("-20", "(20.00)")) == "-20.00"
  expect balance("carried_forward", each("", " ")) == "0.00"
  expect balance("arrears", "20") == "0.00"
  expect balance("carried_forward", "n/a") == `f:2: "n/a" isn't an amount such as 1,234.50`
}

test "any heading about bills or balances makes carried_forward needed" {
  heading = each("brought_forward", "Billing address", "CARRIED", "Forwarded", "old balances")
  expect balance(heading, "20").contains("has no heading for carried_forward")
  expect balance("{heading},carried_forward", "20,30") == "30.00"
}

test "a balance that's split at its comma, or moved by such a split, is refused" {
  headings = each("carried_forward,notes", "billed,carried_forward")
  expect balance(headings, "-1,500").starts_with("f:2: -1,500 may be one amount or two cells")
}

fn issued(text: Str) -> List<Amount> { read_issued(sheet(text), register(), 2027).values() }

test "an issued bill is what was billed, or the contribution if there's no such column" {
  expect issued("parish,year,contribution,Billed\na,2027,1,0") == [0]
  expect issued("parish,year,billed\na,2027,2") == [2]
  expect issued("parish,year,contribution\na,2026,1\nx,2028,n/a\na,2027,3") == [3]
}

test "any heading about bills or balances makes billed needed" {
  heading = each("Bill", "carried_forward", "CARRIED", "Forwarded", "old balances")
  expect complaints(_ => { _ = issued("parish,year,contribution,{heading}\na,2027,1,2") })
    .contains("has no heading for billed")
  expect issued("parish,year,billed,{heading}\na,2027,1,2") == [1]
}

test "each assessed parish needs one issued bill, and no other may have any" {
  (rows, expected) = each(
    ("a,2026,1,1,", "f: a needs a bill for 2027, even if it was 0"),
    ("a,2027,1,1,\na,2027,1,1,", "f:3: a already has a row for 2027"),
    ("a,2027,1,1,\nx,2027,1,1,", "f:3: x isn't in parishes.csv"),
    ("a,2027,1,1,\nb,2027,1,0,", "f:3: parishes.csv says that b isn't open in 2027"),
    ("a,2027,1,,", "f:2: for a, billed can't be blank"),
    (
      "a,2027,1,,\na,2027,1,1,",
      "f:2: for a, billed can't be blank\nf:3: a already has a row for 2027",
    ),
    ("a,2027,1,-0.01,", "f:2: for a, billed can't be negative"),
    ("a,2027,1,n/a,", `f:2: for a, "n/a" isn't an amount such as 1,234.50`),
  )
  expect complaints(_ => { _ = issued("parish,year,contribution,billed,notes\n{rows}") })
    == expected
}

test "an issued bill that's split at its comma, or moved by such a split, is refused" {
  text = "parish,year,contribution,billed,notes\na,2027,{each("5.00,1,500", "1,500,5.00")}"
  expect complaints(_ => { _ = issued(text) })
    .starts_with("f:2: for a, 1,500 may be one amount or two cells")
}

test "relief that couldn't be applied is refused" {
  (rows, expected) = each(
    ("b,2027,10,roof", "f:2: parishes.csv says that b isn't open in 2027"),
    ("a,2027,101,roof", "f:2: percent must be 0 to 100"),
    ("a,2027,10,", "f:2: reason can't be blank"),
    ("a,2027,10,roof\na,2027,5,fire", "f:3: a already has a row for 2027"),
  )
  expect complaints(problems => { _ = hardships(rows, edit problems) }) == expected
}

test "an estimate has to be above zero, and the only one" {
  (rows, expected) = each(
    ("a,2025,0,guess", "f:2: a missing return can't be estimated as zero"),
    (",2025,5,guess", "f:2: parish can't be blank"),
    ("a,2025,5,", "f:2: reason can't be blank"),
    ("St Anne,2025,5,guess", "f:2: St Anne isn't in parishes.csv"),
    ("x,2025,5,guess", "f:2: x isn't in parishes.csv"),
    ("a,2025,-5,guess", "f:2: assessable_income can't be negative"),
    ("a,2025,5,guess\na,2025,6,guess", "f:3: a already has a row for 2025"),
  )
  expect complaints(problems => { _ = estimates(rows, edit problems) }) == expected
}

test "a row is accepted only if it gives a reason, however its number is written" {
  number = each("7", "12", "99") + each(".", ",", ", ") + each("0", "5", "05", "50")
  reason = each("", " ", ",", ",roof", ",2026 flood", ",minute 14", ",14/2026")
  var of_relief = Problems(), of_estimate = Problems()
  _ = hardships("a,2027,{number}{reason}", edit of_relief)
  _ = estimates("a,2025,{number}{reason}", edit of_estimate)

  is_complete = number.contains(".") and reason.size > 1
  expect of_relief.messages.is_empty() == is_complete
  expect of_estimate.messages.is_empty() == is_complete
}

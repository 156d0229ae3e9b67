// These tests run the real main on a simulated machine, which has the example in the folder d.
import csv
import random
import server/scenarios {
  CommandResult, check_all_or_nothing, check_concurrent, read_file, run_command, write_file,
}
import ./end_to_end/dioceses {
  Sample, council_report, example, four_parishes, st_anne_statement, three_parishes, with_diocese,
  with_example,
}
import ./end_to_end/helpers {
  Row, cents, change, column, contents, expected_warnings, has_line, publish_to, refusal,
  set_policy, spreadsheet_rows, start_year, unwrapped, write_relief, write_return,
}
import ./model_diocese { ModelDiocese, dollars, expected_bills, expected_steps }
import ./money { Money }

pub fn with_machine(scene: fn()) { scenarios.run(main, autostart: false, scene) }

test "the council's comparison of the example" with scenarios {
  with_example(() => {
    expect run_command("council d") == CommandResult { stdout: council_report }
  })
}

test "the statement of a capped parish with a missing return" with scenarios {
  with_example(() => {
    expect run_command("parish d st-anne") == CommandResult { stdout: st_anne_statement }
  })
}

test "a statement shows relief, losses, mergers and what was passed on" with scenarios {
  with_example(() => {
    relieved = run_command("parish d san-jose").stdout
    expect has_line(relieved, "Enviado a Cáritas 6,200.00 passed on, so taken out of offertory")
    expect has_line(relieved, "offertory 161,800.00 0.00 161,800.00")
    expect has_line(relieved, "Hardship relief of 40% -6,109.40 Flood damage to the church")
    expect unwrapped(relieved).contains("2,118.74 x 15,020.00 / 160,884.86")
    expect unwrapped(relieved).contains("rounded down: 15,273.48 x 60%.")
    expect unwrapped(relieved).contains("A parish that has relief takes none of it.")
    expect has_line(run_command("parish d cathedral").stdout, "investments -12,300.00 a loss 0.00")

    merged = run_command("parish d holy-family").stdout
    expect merged.contains("carries the history of St Bede (st-bede) up to 2024")
    expect has_line(merged, "The 2023 return of st-clare")
    expect has_line(merged, "2023 st-clare 181,300.00 return")
    expect has_line(merged, "Average 423,100.00 3 years")
    expect has_line(merged, "Redistributed in the first round 532.58")
    expect unwrapped(merged).contains("2,118.74 x 40,441.00 / 160,884.86")
    expect has_line(merged, "Redistributed in the second round 1,693.83")
    expect unwrapped(merged).contains("6,109.40 x 40,441.00 / 145,864.86")
    expect run_command("parish d st-bede").stdout == merged
  })
}

test "publish writes every report, and never replaces a folder" with scenarios {
  with_example(() => {
    expect run_command("publish d out")
      == CommandResult { stdout: "Assessed 5 parishes, with a shortfall of 0.00.\n" }
    expect read_file("out/parishes/st-anne.txt") == st_anne_statement

    set_policy("target", "1")
    expect run_command("publish d out")
      == CommandResult { exit_code: 2, stderr: "assess: couldn't create out: it already exists\n" }
    expect read_file("out/comparison.txt") == council_report
  })
}

test "the published spreadsheet serves as next year's contributions" with scenarios {
  with_example(() => {
    change("parishes.csv", "st-luke,", "007,=1+1,2027,,\nst-luke,")
    expect run_command("publish d out").exit_code == 0
    sheet = contents("out/comparison.csv")
    expect sheet.contains("'=1+1")
    expect sheet.starts_with("\u{feff}parish,") and sheet.contains("increase limit, ESTIMATED")
    expect sheet.lines()[0].ends_with(",notes,brought_forward,billed,carried_forward")

    start_year(2028, sheet)
    expect has_line(
      run_command("parish d san-jose").stdout,
      "increase limit 16,800.82 10% more than last year's 15,273.48, before any relief",
    )
  })
}

test "a name that's a number doesn't make the spreadsheet look as if an amount was split"
    with scenarios {
  name = each("12", "(12", "$1", "-1", " 7", `"1,200"`)
  with_diocese(Sample { ..four_parishes, first_name: name }, () => {
    write_return("anne", "Offertory,500.00")
    expect run_command("publish d out").exit_code == 0
    expect run_command("council d --issued out/comparison.csv").stderr == ""

    start_year(2028, contents("out/comparison.csv"))
    expect run_command("council d").stderr == ""

    change("contributions.csv", "\r\n", ",\r\n")
    expect run_command("council d").stderr == ""
  })
}

test "whatever fails, all of the reports are published or none" with scenarios {
  set_time_limit(120s)
  with_example(() => check_all_or_nothing("publish d out"))
}

test "two runs that publish at once don't mix their reports" with scenarios {
  set_time_limit(120s)
  with_example(() => {
    for (name, bytes) in example { write_file("e/{name}", bytes) }
    set_policy("target", "150000")
    check_concurrent("publish d out", "publish e out", busy: ["busy"])
  })
}

fn shown(amount: Int) -> Text { Money.units(amount).text().with_commas() }

const reasons_to_wait: List<Text> = [
  "It has relief",
  "leaves room for",
  "can't be below zero",
  "only what others can",
]

fn check_against_model(diocese: ModelDiocese) {
  for name, text in diocese.files() { write_file("d/{name}", text) }
  outcome = run_command("publish d out")
  expect (outcome.exit_code, outcome.stderr) == (0, expected_warnings())

  expected = diocese.expected()
  rows = spreadsheet_rows("out")
  expect rows.map(row => row["parish"]) == expected.map(each => each.id)

  council = contents("out/comparison.txt")
  shortfall = diocese.target - rows.sum(row => cents(row, "contribution"))
  expect shortfall >= 0 and has_line(council, "Declared shortfall {shown(shortfall)}")
  expect outcome.stdout.ends_with("with a shortfall of {shown(shortfall)}.\n")

  all_banded = max(expected.sum(each => each.banded), 1)
  all_steps = expected_steps(diocese.target, diocese.minimum, expected)
  bills = expected_bills(expected, all_steps)
  has_balances = expected.any(each => each.balance != 0)
  expect has_line(council, "Settling up") == has_balances
  for i, row in rows {
    parish = expected[i]
    expect ["average_income", "banded_amount", "cap", "last_contribution"].map(name => row[name])
      == [parish.average, parish.banded, parish.cap, parish.asked].map(dollars)
    expect row["notes"].contains("loss") == parish.has_loss

    (first, due) = (cents(row, "first_share"), cents(row, "contribution"))
    expect (first * all_banded - diocese.target * parish.banded).abs() < all_banded
    exact = all_steps[i]
    expect due == exact.due() and due <= parish.cap

    steps = ["first_share", "cut_by_cap", "relief", "redistributed"].map(name => cents(row, name))
    redistributed = exact.first_round + exact.raised - exact.reduced + exact.second_round
    expect steps == [exact.first_share, exact.cut, exact.relief, redistributed]
    expect row["notes"].contains("minimum") == (exact.raised > 0)
    expect has_line(council, "Parish ({parish.id}) {steps.map(shown).join(" ")} {shown(due)}")

    carried = parish.balance + due - bills[i]
    expect ["brought_forward", "billed", "carried_forward"].map(name => cents(row, name))
      == [parish.balance, bills[i], carried]
    settling = [parish.balance, due, bills[i], carried].map(shown).join(" ")
    expect has_line(council, "Parish ({parish.id}) {settling}") == has_balances

    statement = contents("out/parishes/{parish.id}.txt")
    expect statement.lines()[3]
      == if has_balances {
        "Bill from D: {shown(bills[i])}"
      } else {
        "Contribution to D: {shown(due)}"
      }

    expect has_line(statement, "Carried forward {shown(carried)}") == has_balances
    expect reasons_to_wait.any(reason => unwrapped(statement).contains(reason)) or carried == 0
    expect has_line(statement, "Redistributed in the first round {shown(exact.first_round)}")
    how_far = if exact.before_relief() == diocese.minimum { "to" } else { "towards" }
    expect has_line(statement, "Raised {how_far} the minimum {shown(exact.raised)}")
      == (exact.raised > 0)
    expect has_line(statement, "Reduced by others' minimums {shown(-exact.reduced)}")
      == (exact.reduced > 0)
    expect has_line(statement, "Contribution before relief {shown(exact.before_relief())}")
    expect has_line(statement, "Redistributed in the second round {shown(exact.second_round)}")
    expect has_line(statement, "Contribution {shown(due)}")
    expect statement.count(" is missing. Its ") == parish.estimated.size
    expect statement.contains("rests partly on ESTIMATED") == not parish.estimated.is_empty()
    for (id, year) in parish.estimated {
      expect [statement, council].all(
        text => text.contains("The {year} return of {id} is missing.")
      )
    }
  }
}

test "what's published for a random diocese agrees with a plain model" (seed: u64) with scenarios {
  set_time_limit(120s)
  with_machine(() => check_against_model(ModelDiocese(seed)))
}

// One parish files or corrects its 2025 return, and wins an appeal for relief.
fn change_the_facts(diocese: ModelDiocese, year: Int, edit rng: random.Rng) {
  parish = diocese.parishes[rng.below(diocese.parishes.size)]
  if parish.is_open(2025) {
    write_return(parish.id, "Bequest,{20_000 + rng.below(900_000)}")
  }

  if parish.is_open(year) {
    write_relief("{parish.id},{year},{rng.below(5) * 25},Appeal")
  }
}

// Publishes the year and revises it twice. Returns its final rows, which are in YEAR-final.
fn publish_and_revise(diocese: ModelDiocese, year: Int, edit rng: random.Rng) -> List<Row> {
  first = publish_to("{year}")
  expect publish_to("{year}-unchanged", issued: "{year}") == first

  change_the_facts(diocese, year, edit rng)
  _ = publish_to("{year}-revised", issued: "{year}")
  change_the_facts(diocese, year, edit rng)
  last = publish_to("{year}-final", issued: "{year}-revised")
  expect column(last, "billed") == column(first, "billed")
  expect column(last, "contribution") == column(publish_to("{year}-afresh"), "contribution")
  last
}

test "through revisions, mergers and years, a balance is all that was due less all that was billed" (
  seed: u64,
) with scenarios {
  set_time_limit(120s)
  diocese = ModelDiocese(seed)
  with_machine(() => {
    for name, text in diocese.files() { write_file("d/{name}", text) }
    var rng = random.new(seed), ledger = diocese.parishes.map(each => (each.id, each.balance))
    for year in 2027..=2029 {
      rows = publish_and_revise(diocese, year, edit rng)
      for row in rows {
        ledger.push((row["parish"], cents(row, "contribution") - cents(row, "billed")))
        own = ledger.filter(entry => diocese.heir(entry.0, year) == row["parish"])
        expect cents(row, "carried_forward") == own.sum(entry => entry.1)
      }

      expect column(rows, "carried_forward").sum() == ledger.sum(entry => entry.1)
      start_year(year + 1, contents("{year}-final/comparison.csv"))
    }
  })
}

const published_headings = "parish,year,contribution,relief,name,average_income,banded_amount,"
  + "first_share,cap,cut_by_cap,redistributed,last_contribution,notes,"
  + "brought_forward,billed,carried_forward"

// St Bede owes 5,000, and St Clare is owed 5,000.
const spreadsheet_of_2026 = "\u{feff}{published_headings}\n"
  + "anne,2026,0.00,0.00,St Anne,15000.00,0.00,0.00,15000.00,0.00,0.00,0.00,not charged by the bands,0.00,0.00,0.00\n"
  + "bede,2026,40000.00,0.00,St Bede,420000.00,40000.00,40000.00,420000.00,0.00,0.00,40000.00,,0.00,35000.00,5000.00\n"
  + "clare,2026,60000.00,0.00,St Clare,620000.00,60000.00,60000.00,620000.00,0.00,0.00,60000.00,,0.00,65000.00,-5000.00\n"

const balances_of_2026 =
  "parish,year,contribution,relief,carried_forward\nanne,2026,0.00,0.00,0.00\n"
    + "bede,2026,40000.00,0.00,5000.00\nclare,2026,60000.00,0.00,-5000.00\n"

test "balances aren't dropped because their heading was changed" with scenarios {
  (text, heading, clues) = each(
    (balances_of_2026, "carried_foward", "carried_foward"),
    (spreadsheet_of_2026, "c/f", "brought_forward, billed"),
  )
  with_diocese(three_parishes, () => {
    write_file("d/contributions.csv", text)
    expect has_line(
      run_command("council d").stdout,
      "St Bede (bede) 5,000.00 40,000.00 45,000.00 0.00",
    )

    change("contributions.csv", "carried_forward", heading)
    expect run_command("council d") == refusal([
      "contributions.csv: the first row mentions bills or balances ({clues}) but has no heading for carried_forward; "
        + "put that over the balances that were carried forward, or over a blank column if there are none",
    ])
  })
}

// Both balances were settled.
const spreadsheet_of_2027 = "\u{feff}{published_headings}\n"
  + "anne,2027,0.00,0.00,St Anne,15000.00,0.00,0.00,15000.00,0.00,0.00,0.00,not charged by the bands,0.00,0.00,0.00\n"
  + "bede,2027,40000.00,0.00,St Bede,420000.00,40000.00,40000.00,420000.00,0.00,0.00,40000.00,,5000.00,45000.00,0.00\n"
  + "clare,2027,60000.00,0.00,St Clare,620000.00,60000.00,60000.00,620000.00,0.00,0.00,60000.00,,-5000.00,55000.00,0.00\n"

test "issued bills aren't replaced because their heading was changed" with scenarios {
  with_diocese(three_parishes, () => {
    write_file("d/contributions.csv", balances_of_2026)
    write_file("issued.csv", spreadsheet_of_2027)
    revised = run_command("council d --issued issued.csv").stdout
    expect has_line(revised, "St Bede (bede) 5,000.00 40,000.00 45,000.00 0.00")

    write_file("issued.csv", spreadsheet_of_2027.replace("billed", "amount billed"))
    expect run_command("council d --issued issued.csv") == refusal([
      "issued.csv: the first row mentions bills or balances (brought_forward, amount_billed, carried_forward) "
        + "but has no heading for billed; put that over the bills that were issued",
    ])
  })
}

type Renaming = retyped(Text) | prefixed(Text) | without_letter(u8) | like_another(u8) | capitals

fn Renaming.of(self, heading: Str, headings: [Str]) -> Text {
  match self {
    :retyped(text) => text
    :prefixed(text) => "{text} {heading}"
    :without_letter(index) => {
      at = Int(index) % heading.size
      "{heading[..at]}{heading[at + 1..]}"
    }
    :like_another(index) => headings[Int(index) % headings.size]
    :capitals => heading.upper_ascii()
  }
}

// Renames each heading of the published spreadsheet in `file`, one at a time.
fn check_renamed_headings(command: Str, file: Str, renaming: Renaming) {
  meant = run_command(command)
  expect meant.exit_code == 0

  text = contents(file).trim_prefix("\u{feff}")
  first_row = text.lines()[0]
  headings = first_row.split(',').list()
  for at, heading in headings {
    var renamed: List<Text> = headings.map(each => "{each}")
    renamed[at] = renaming.of(heading, headings)
    var writer = csv.Writer.for_programs(',')
    writer.write_row(renamed)
    write_file(file, writer.take_text() + text[first_row.size..].trim_start())

    outcome = run_command(command)
    expect outcome == meant
      or (outcome.exit_code == 1
        and outcome.stdout == ""
        and outcome.stderr.contains(file.trim_prefix("d/")))
  }
}

test "renaming a heading of last year's spreadsheet changes no figure, or is refused" (
  seed: u64,
  renaming: Renaming,
) with scenarios {
  set_time_limit(120s)
  with_machine(() => {
    for name, text in ModelDiocese(seed).files() { write_file("d/{name}", text) }
    _ = publish_to("out")
    start_year(2028, contents("out/comparison.csv"))
    check_renamed_headings("council d", "d/contributions.csv", renaming)
  })
}

test "renaming a heading of the issued spreadsheet changes no figure, or is refused" (
  seed: u64,
  renaming: Renaming,
) with scenarios {
  set_time_limit(120s)
  diocese = ModelDiocese(seed)
  with_machine(() => {
    for name, text in diocese.files() { write_file("d/{name}", text) }
    _ = publish_to("first")

    // After a revision with a lower target, the bills aren't the contributions.
    set_policy("target", dollars(diocese.target / 4))
    _ = publish_to("out", issued: "first")
    check_renamed_headings("council d --issued out/comparison.csv", "out/comparison.csv", renaming)
  })
}

// With a minimum of 750, as a spreadsheet program saves them.
const saved_again_2026 = "{published_headings}\r\n"
  + "anne,2026,750,0,St Anne,15000,0,0,15000,0,750,750,\"not charged by the bands, minimum\",0,550,200\r\n"
  + "bede,2026,39701.14,0,St Bede,420000,40000,40000,420000,0,-298.86,39701.14,,0,39701.14,0\r\n"
  + "clare,2026,59548.86,0,St Clare,620000,60000,60000,620000,0,-451.14,59548.86,,0,59748.86,-200\r\n"

const saved_again_2027 = "{published_headings}\r\n"
  + "anne,2027,750,0,St Anne,15000,0,0,15000,0,750,750,\"not charged by the bands, minimum\",200,950,0\r\n"
  + "bede,2027,39701.14,0,St Bede,420000,40000,40000,420000,0,-298.86,39701.14,,0,39701.14,0\r\n"
  + "clare,2027,59548.86,0,St Clare,620000,60000,60000,620000,0,-451.14,59548.86,,-200,59348.86,0\r\n"

const saved_again: Str = embed "../test/expected/three-parishes/saved-again.txt"
const saved_again_revised: Str = embed "../test/expected/three-parishes/saved-again-revised.txt"

test "the spreadsheet is read after it's saved again without its cents" with scenarios {
  with_diocese(three_parishes, () => {
    set_policy("minimum", "750")
    write_file("d/contributions.csv", saved_again_2026)
    expect run_command("council d") == CommandResult { stdout: saved_again }

    write_file("issued.csv", saved_again_2027)
    expect run_command("council d --issued issued.csv")
      == CommandResult { stdout: saved_again_revised }
  })
}

test "an amount that's really split in the spreadsheet is refused" with scenarios {
  too_long = "a row has a different number of cells than the header; if an amount has a comma, put it in quotes"
  with_diocese(three_parishes, () => {
    write_file("issued.csv", spreadsheet_of_2027.replace("45000.00", "45,000"))
    revised = run_command("council d --issued issued.csv")
    expect revised.exit_code == 1
      and revised.stderr.starts_with("assess: issued.csv:3: {too_long}\n")

    write_file("d/contributions.csv", spreadsheet_of_2026.replace(",5000.00", ",5,000"))
    next = run_command("council d")
    expect next.exit_code == 1
      and next.stderr.starts_with("assess: contributions.csv:3: {too_long}\n")
  })
}

test "a spreadsheet with any other headings is still checked for split amounts" with scenarios {
  text = each(
    saved_again_2026.replace("notes", "remarks"),
    saved_again_2026.replace("first_share,cap", "cap,first_share"),
    saved_again_2026.replace("\r\n", ",\r\n"),
  )
  with_diocese(three_parishes, () => {
    write_file("issued.csv", text.replace(",2026,", ",2027,"))
    expect run_command("council d --issued issued.csv").stderr
      .starts_with("assess: issued.csv:2: for anne, 750,750 may be one amount or two cells")

    write_file("d/contributions.csv", text)
    expect run_command("council d").stderr
      .starts_with("assess: contributions.csv:2: 750,750 may be one amount or two cells")
  })
}

// As a spreadsheet program would save it, with no trailing zeros or needless quotes.
fn without_cents(text: Str) -> Text {
  var writer = csv.Writer.for_programs(',')
  for row in csv.rows(text, ',') catch _ { panic("it's well formed") } {
    writer.write_row(row.map(cell => if Money.read(cell) is none {
      cell
    } else {
      cell.without_trailing_zeros()
    }))
  }

  writer.take_text()
}

// Small whole amounts, and names that are numbers, are what can look like one amount that was
// split.
fn small_diocese(edit rng: random.Rng) -> Sample {
  var sample = Sample { offertories: [], contributions: [] }
  for _ in 0..4 {
    sample.offertories.push(rng.below(1000) * 10)
    sample.contributions.push(Money(rng.below(1000)))
    sample.balances.push(Money(rng.below(1999) - 999))
  }

  sample.target = Money(sample.offertories.sum() / 10)
  sample.minimum = rng.below(2) * rng.below(500)
  sample.relief = "bede,2027,{rng.below(5) * 25},Flood"
  sample.first_name = ["12", `"Ss Peter, Paul"`, "A; B", "=1|2"][rng.below(4)]
  sample
}

test "a published spreadsheet gives the same figures without its trailing zeros and quotes" (
  seed: u64,
) with scenarios {
  set_time_limit(120s)
  var rng = random.new(seed)
  with_diocese(small_diocese(edit rng), () => {
    first = publish_to("first")
    text = contents("first/comparison.csv")
    write_file("saved/comparison.csv", without_cents(text))
    expect not contents("saved/comparison.csv").contains("0.00")
    expect publish_to("revised", issued: "saved") == first

    start_year(2028, text)
    next = publish_to("next")
    write_file("d/contributions.csv", without_cents(text))
    expect publish_to("next-saved") == next
  })
}

// The published spreadsheet reads back, as the issued file and as next year's contributions.csv.
import csv
import random
import server/scenarios { CommandResult, run_command, write_file }
import /src/model_diocese { ModelDiocese, dollars }
import /src/money { Money }
import ./dioceses { Sample, four_parishes, three_parishes, with_diocese, with_example, with_model }
import ./helpers {
  change, contents, has_line, publish_to, refusal, set_policy, start_year, write_return,
}

test "the published spreadsheet serves as next year's contributions" with scenarios {
  with_example(() => {
    change("parishes.csv", "st-luke,", "007,=1+1,2027,,\nst-luke,")
    expect run_command("publish d out").exit_code == 0
    sheet = contents("out/comparison.csv")
    expect sheet.contains("'=1+1")
    expect sheet.starts_with("\u{feff}parish,") and sheet.contains("increase limit, ESTIMATED")
    expect sheet.lines()[0].ends_with(",notes,brought_forward,billed,carried_forward")

    start_year(2028, sheet)
    expect has_line(
      run_command("parish d san-jose").stdout,
      "increase limit 16,800.82 10% more than last year's 15,273.48, before any relief",
    )
  })
}

test "a name that's a number doesn't make the spreadsheet look as if an amount was split"
    with scenarios {
  name = each("12", "(12", "$1", "-1", " 7", `"1,200"`)
  with_diocese(Sample { ..four_parishes, first_name: name }, () => {
    write_return("anne", "Offertory,500.00")
    expect run_command("publish d out").exit_code == 0
    expect run_command("council d --issued out/comparison.csv").stderr == ""

    start_year(2028, contents("out/comparison.csv"))
    expect run_command("council d").stderr == ""

    change("contributions.csv", "\r\n", ",\r\n")
    expect run_command("council d").stderr == ""
  })
}

const published_headings = "parish,year,contribution,relief,name,average_income,banded_amount,"
  + "first_share,cap,cut_by_cap,redistributed,last_contribution,notes,"
  + "brought_forward,billed,carried_forward"

// St Bede owes 5,000, and St Clare is owed 5,000.
const spreadsheet_of_2026 = "\u{feff}{published_headings}\n"
  + "anne,2026,0.00,0.00,St Anne,15000.00,0.00,0.00,15000.00,0.00,0.00,0.00,not charged by the bands,0.00,0.00,0.00\n"
  + "bede,2026,40000.00,0.00,St Bede,420000.00,40000.00,40000.00,420000.00,0.00,0.00,40000.00,,0.00,35000.00,5000.00\n"
  + "clare,2026,60000.00,0.00,St Clare,620000.00,60000.00,60000.00,620000.00,0.00,0.00,60000.00,,0.00,65000.00,-5000.00\n"

// Both balances were settled.
const spreadsheet_of_2027 = "\u{feff}{published_headings}\n"
  + "anne,2027,0.00,0.00,St Anne,15000.00,0.00,0.00,15000.00,0.00,0.00,0.00,not charged by the bands,0.00,0.00,0.00\n"
  + "bede,2027,40000.00,0.00,St Bede,420000.00,40000.00,40000.00,420000.00,0.00,0.00,40000.00,,5000.00,45000.00,0.00\n"
  + "clare,2027,60000.00,0.00,St Clare,620000.00,60000.00,60000.00,620000.00,0.00,0.00,60000.00,,-5000.00,55000.00,0.00\n"

const balances_of_2026 =
  "parish,year,contribution,relief,carried_forward\nanne,2026,0.00,0.00,0.00\n"
    + "bede,2026,40000.00,0.00,5000.00\nclare,2026,60000.00,0.00,-5000.00\n"

test "balances aren't dropped because their heading was changed" with scenarios {
  (text, heading, clues) = each(
    (balances_of_2026, "carried_foward", "carried_foward"),
    (spreadsheet_of_2026, "c/f", "brought_forward, billed"),
  )
  with_diocese(three_parishes, () => {
    write_file("d/contributions.csv", text)
    expect has_line(
      run_command("council d").stdout,
      "St Bede (bede) 5,000.00 40,000.00 45,000.00 0.00",
    )

    change("contributions.csv", "carried_forward", heading)
    expect run_command("council d") == refusal([
      "contributions.csv: the first row mentions bills or balances ({clues}) but has no heading for carried_forward; "
        + "put that over the balances that were carried forward, or over a blank column if there are none",
    ])
  })
}

test "issued bills aren't replaced because their heading was changed" with scenarios {
  with_diocese(three_parishes, () => {
    write_file("d/contributions.csv", balances_of_2026)
    write_file("issued.csv", spreadsheet_of_2027)
    revised = run_command("council d --issued issued.csv").stdout
    expect has_line(revised, "St Bede (bede) 5,000.00 40,000.00 45,000.00 0.00")

    write_file("issued.csv", spreadsheet_of_2027.replace("billed", "amount billed"))
    expect run_command("council d --issued issued.csv") == refusal([
      "issued.csv: the first row mentions bills or balances (brought_forward, amount_billed, carried_forward) "
        + "but has no heading for billed; put that over the bills that were issued",
    ])
  })
}

type Renaming = retyped(Text) | prefixed(Text) | without_letter(u8) | like_another(u8) | capitals

fn Renaming.of(self, heading: Str, headings: [Str]) -> Text {
  match self {
    :retyped(text) => text
    :prefixed(text) => "{text} {heading}"
    :without_letter(index) => {
      at = Int(index) % heading.size
      "{heading[..at]}{heading[at + 1..]}"
    }
    :like_another(index) => headings[Int(index) % headings.size]
    :capitals => heading.upper_ascii()
  }
}

// Renames each heading of the published spreadsheet in `file`, one at a time.
fn check_renamed_headings(command: Str, file: Str, renaming: Renaming) {
  meant = run_command(command)
  expect meant.exit_code == 0

  text = contents(file).trim_prefix("\u{feff}")
  first_row = text.lines()[0]
  headings = first_row.split(',').list()
  for at, heading in headings {
    var renamed: List<Text> = headings.map(each => "{each}")
    renamed[at] = renaming.of(heading, headings)
    var writer = csv.Writer.for_programs(',')
    writer.write_row(renamed)
    write_file(file, writer.take_text() + text[first_row.size..].trim_start())

    outcome = run_command(command)
    expect outcome == meant
      or (outcome.exit_code == 1
        and outcome.stdout == ""
        and outcome.stderr.contains(file.trim_prefix("d/")))
  }
}

test "renaming a heading of last year's spreadsheet changes no figure, or is refused" (
  seed: u64,
  renaming: Renaming,
) with scenarios {
  set_time_limit(120s)
  with_model(ModelDiocese(seed), () => {
    _ = publish_to("out")
    start_year(2028, contents("out/comparison.csv"))
    check_renamed_headings("council d", "d/contributions.csv", renaming)
  })
}

test "renaming a heading of the issued spreadsheet changes no figure, or is refused" (
  seed: u64,
  renaming: Renaming,
) with scenarios {
  set_time_limit(120s)
  diocese = ModelDiocese(seed)
  with_model(diocese, () => {
    _ = publish_to("first")

    // After a revision with a lower target, the bills aren't the contributions.
    set_policy("target", dollars(diocese.target / 4))
    _ = publish_to("out", issued: "first")
    check_renamed_headings("council d --issued out/comparison.csv", "out/comparison.csv", renaming)
  })
}

// With a minimum of 750, as a spreadsheet program saves them.
const saved_again_2026 = "{published_headings}\r\n"
  + "anne,2026,750,0,St Anne,15000,0,0,15000,0,750,750,\"not charged by the bands, minimum\",0,550,200\r\n"
  + "bede,2026,39701.14,0,St Bede,420000,40000,40000,420000,0,-298.86,39701.14,,0,39701.14,0\r\n"
  + "clare,2026,59548.86,0,St Clare,620000,60000,60000,620000,0,-451.14,59548.86,,0,59748.86,-200\r\n"

const saved_again_2027 = "{published_headings}\r\n"
  + "anne,2027,750,0,St Anne,15000,0,0,15000,0,750,750,\"not charged by the bands, minimum\",200,950,0\r\n"
  + "bede,2027,39701.14,0,St Bede,420000,40000,40000,420000,0,-298.86,39701.14,,0,39701.14,0\r\n"
  + "clare,2027,59548.86,0,St Clare,620000,60000,60000,620000,0,-451.14,59548.86,,-200,59348.86,0\r\n"

const saved_again: Str = embed "../../test/expected/three-parishes/saved-again.txt"
const saved_again_revised: Str = embed "../../test/expected/three-parishes/saved-again-revised.txt"

test "the spreadsheet is read after it's saved again without its cents" with scenarios {
  with_diocese(three_parishes, () => {
    set_policy("minimum", "750")
    write_file("d/contributions.csv", saved_again_2026)
    expect run_command("council d") == CommandResult { stdout: saved_again }

    write_file("issued.csv", saved_again_2027)
    expect run_command("council d --issued issued.csv")
      == CommandResult { stdout: saved_again_revised }
  })
}

test "an amount that's really split in the spreadsheet is refused" with scenarios {
  too_long = "a row has a different number of cells than the header; if an amount has a comma, put it in quotes"
  with_diocese(three_parishes, () => {
    write_file("issued.csv", spreadsheet_of_2027.replace("45000.00", "45,000"))
    revised = run_command("council d --issued issued.csv")
    expect revised.exit_code == 1
      and revised.stderr.starts_with("assess: issued.csv:3: {too_long}\n")

    write_file("d/contributions.csv", spreadsheet_of_2026.replace(",5000.00", ",5,000"))
    next = run_command("council d")
    expect next.exit_code == 1
      and next.stderr.starts_with("assess: contributions.csv:3: {too_long}\n")
  })
}

test "a spreadsheet with any other headings is still checked for split amounts" with scenarios {
  text = each(
    saved_again_2026.replace("notes", "remarks"),
    saved_again_2026.replace("first_share,cap", "cap,first_share"),
    saved_again_2026.replace("\r\n", ",\r\n"),
  )
  with_diocese(three_parishes, () => {
    write_file("issued.csv", text.replace(",2026,", ",2027,"))
    expect run_command("council d --issued issued.csv").stderr
      .starts_with("assess: issued.csv:2: for anne, 750,750 may be one amount or two cells")

    write_file("d/contributions.csv", text)
    expect run_command("council d").stderr
      .starts_with("assess: contributions.csv:2: 750,750 may be one amount or two cells")
  })
}

// As a spreadsheet program would save it, with no trailing zeros or needless quotes.
fn without_cents(text: Str) -> Text {
  var writer = csv.Writer.for_programs(',')
  for row in csv.rows(text, ',') catch _ { panic("it's well formed") } {
    writer.write_row(row.map(cell => if Money.read(cell) is none {
      cell
    } else {
      cell.without_trailing_zeros()
    }))
  }

  writer.take_text()
}

// Small whole amounts, and names that are numbers, are what can look like one amount that was
// split.
fn small_diocese(edit rng: random.Rng) -> Sample {
  var sample = Sample { offertories: [], contributions: [] }
  for _ in 0..4 {
    sample.offertories.push(rng.below(1000) * 10)
    sample.contributions.push(Money(rng.below(1000)))
    sample.balances.push(Money(rng.below(1999) - 999))
  }

  sample.target = Money(sample.offertories.sum() / 10)
  sample.minimum = rng.below(2) * rng.below(500)
  sample.relief = "bede,2027,{rng.below(5) * 25},Flood"
  sample.first_name = ["12", `"Ss Peter, Paul"`, "A; B", "=1|2"][rng.below(4)]
  sample
}

test "a published spreadsheet gives the same figures without its trailing zeros and quotes" (
  seed: u64,
) with scenarios {
  set_time_limit(120s)
  var rng = random.new(seed)
  with_diocese(small_diocese(edit rng), () => {
    first = publish_to("first")
    text = contents("first/comparison.csv")
    write_file("saved/comparison.csv", without_cents(text))
    expect not contents("saved/comparison.csv").contains("0.00")
    expect publish_to("revised", issued: "saved") == first

    start_year(2028, text)
    next = publish_to("next")
    write_file("d/contributions.csv", without_cents(text))
    expect publish_to("next-saved") == next
  })
}

// These tests run the real main on a simulated machine, which has the example in the folder d.
import random
import server/scenarios {
  CommandResult, check_all_or_nothing, check_concurrent, read_file, run_command, write_file,
}
import ./end_to_end/dioceses { council_report, example, st_anne_statement, with_example }
import ./end_to_end/helpers {
  Row, cents, column, contents, expected_warnings, has_line, publish_to, set_policy,
  spreadsheet_rows, start_year, unwrapped, write_relief, write_return,
}
import ./model_diocese { ModelDiocese, dollars, expected_bills, expected_steps }
import ./money { Money }

pub fn with_machine(scene: fn()) { scenarios.run(main, autostart: false, scene) }

test "the council's comparison of the example" with scenarios {
  with_example(() => {
    expect run_command("council d") == CommandResult { stdout: council_report }
  })
}

test "the statement of a capped parish with a missing return" with scenarios {
  with_example(() => {
    expect run_command("parish d st-anne") == CommandResult { stdout: st_anne_statement }
  })
}

test "a statement shows relief, losses, mergers and what was passed on" with scenarios {
  with_example(() => {
    relieved = run_command("parish d san-jose").stdout
    expect has_line(relieved, "Enviado a Cáritas 6,200.00 passed on, so taken out of offertory")
    expect has_line(relieved, "offertory 161,800.00 0.00 161,800.00")
    expect has_line(relieved, "Hardship relief of 40% -6,109.40 Flood damage to the church")
    expect unwrapped(relieved).contains("2,118.74 x 15,020.00 / 160,884.86")
    expect unwrapped(relieved).contains("rounded down: 15,273.48 x 60%.")
    expect unwrapped(relieved).contains("A parish that has relief takes none of it.")
    expect has_line(run_command("parish d cathedral").stdout, "investments -12,300.00 a loss 0.00")

    merged = run_command("parish d holy-family").stdout
    expect merged.contains("carries the history of St Bede (st-bede) up to 2024")
    expect has_line(merged, "The 2023 return of st-clare")
    expect has_line(merged, "2023 st-clare 181,300.00 return")
    expect has_line(merged, "Average 423,100.00 3 years")
    expect has_line(merged, "Redistributed in the first round 532.58")
    expect unwrapped(merged).contains("2,118.74 x 40,441.00 / 160,884.86")
    expect has_line(merged, "Redistributed in the second round 1,693.83")
    expect unwrapped(merged).contains("6,109.40 x 40,441.00 / 145,864.86")
    expect run_command("parish d st-bede").stdout == merged
  })
}

test "publish writes every report, and never replaces a folder" with scenarios {
  with_example(() => {
    expect run_command("publish d out")
      == CommandResult { stdout: "Assessed 5 parishes, with a shortfall of 0.00.\n" }
    expect read_file("out/parishes/st-anne.txt") == st_anne_statement

    set_policy("target", "1")
    expect run_command("publish d out")
      == CommandResult { exit_code: 2, stderr: "assess: couldn't create out: it already exists\n" }
    expect read_file("out/comparison.txt") == council_report
  })
}

test "whatever fails, all of the reports are published or none" with scenarios {
  set_time_limit(120s)
  with_example(() => check_all_or_nothing("publish d out"))
}

test "two runs that publish at once don't mix their reports" with scenarios {
  set_time_limit(120s)
  with_example(() => {
    for (name, bytes) in example { write_file("e/{name}", bytes) }
    set_policy("target", "150000")
    check_concurrent("publish d out", "publish e out", busy: ["busy"])
  })
}

fn shown(amount: Int) -> Text { Money.units(amount).text().with_commas() }

const reasons_to_wait: List<Text> = [
  "It has relief",
  "leaves room for",
  "can't be below zero",
  "only what others can",
]

fn check_against_model(diocese: ModelDiocese) {
  for name, text in diocese.files() { write_file("d/{name}", text) }
  outcome = run_command("publish d out")
  expect (outcome.exit_code, outcome.stderr) == (0, expected_warnings())

  expected = diocese.expected()
  rows = spreadsheet_rows("out")
  expect rows.map(row => row["parish"]) == expected.map(each => each.id)

  council = contents("out/comparison.txt")
  shortfall = diocese.target - rows.sum(row => cents(row, "contribution"))
  expect shortfall >= 0 and has_line(council, "Declared shortfall {shown(shortfall)}")
  expect outcome.stdout.ends_with("with a shortfall of {shown(shortfall)}.\n")

  all_banded = max(expected.sum(each => each.banded), 1)
  all_steps = expected_steps(diocese.target, diocese.minimum, expected)
  bills = expected_bills(expected, all_steps)
  has_balances = expected.any(each => each.balance != 0)
  expect has_line(council, "Settling up") == has_balances
  for i, row in rows {
    parish = expected[i]
    expect ["average_income", "banded_amount", "cap", "last_contribution"].map(name => row[name])
      == [parish.average, parish.banded, parish.cap, parish.asked].map(dollars)
    expect row["notes"].contains("loss") == parish.has_loss

    (first, due) = (cents(row, "first_share"), cents(row, "contribution"))
    expect (first * all_banded - diocese.target * parish.banded).abs() < all_banded
    exact = all_steps[i]
    expect due == exact.due() and due <= parish.cap

    steps = ["first_share", "cut_by_cap", "relief", "redistributed"].map(name => cents(row, name))
    redistributed = exact.first_round + exact.raised - exact.reduced + exact.second_round
    expect steps == [exact.first_share, exact.cut, exact.relief, redistributed]
    expect row["notes"].contains("minimum") == (exact.raised > 0)
    expect has_line(council, "Parish ({parish.id}) {steps.map(shown).join(" ")} {shown(due)}")

    carried = parish.balance + due - bills[i]
    expect ["brought_forward", "billed", "carried_forward"].map(name => cents(row, name))
      == [parish.balance, bills[i], carried]
    settling = [parish.balance, due, bills[i], carried].map(shown).join(" ")
    expect has_line(council, "Parish ({parish.id}) {settling}") == has_balances

    statement = contents("out/parishes/{parish.id}.txt")
    expect statement.lines()[3]
      == if has_balances {
        "Bill from D: {shown(bills[i])}"
      } else {
        "Contribution to D: {shown(due)}"
      }

    expect has_line(statement, "Carried forward {shown(carried)}") == has_balances
    expect reasons_to_wait.any(reason => unwrapped(statement).contains(reason)) or carried == 0
    expect has_line(statement, "Redistributed in the first round {shown(exact.first_round)}")
    how_far = if exact.before_relief() == diocese.minimum { "to" } else { "towards" }
    expect has_line(statement, "Raised {how_far} the minimum {shown(exact.raised)}")
      == (exact.raised > 0)
    expect has_line(statement, "Reduced by others' minimums {shown(-exact.reduced)}")
      == (exact.reduced > 0)
    expect has_line(statement, "Contribution before relief {shown(exact.before_relief())}")
    expect has_line(statement, "Redistributed in the second round {shown(exact.second_round)}")
    expect has_line(statement, "Contribution {shown(due)}")
    expect statement.count(" is missing. Its ") == parish.estimated.size
    expect statement.contains("rests partly on ESTIMATED") == not parish.estimated.is_empty()
    for (id, year) in parish.estimated {
      expect [statement, council].all(
        text => text.contains("The {year} return of {id} is missing.")
      )
    }
  }
}

test "what's published for a random diocese agrees with a plain model" (seed: u64) with scenarios {
  set_time_limit(120s)
  with_machine(() => check_against_model(ModelDiocese(seed)))
}

// One parish files or corrects its 2025 return, and wins an appeal for relief.
fn change_the_facts(diocese: ModelDiocese, year: Int, edit rng: random.Rng) {
  parish = diocese.parishes[rng.below(diocese.parishes.size)]
  if parish.is_open(2025) {
    write_return(parish.id, "Bequest,{20_000 + rng.below(900_000)}")
  }

  if parish.is_open(year) {
    write_relief("{parish.id},{year},{rng.below(5) * 25},Appeal")
  }
}

// Publishes the year and revises it twice. Returns its final rows, which are in YEAR-final.
fn publish_and_revise(diocese: ModelDiocese, year: Int, edit rng: random.Rng) -> List<Row> {
  first = publish_to("{year}")
  expect publish_to("{year}-unchanged", issued: "{year}") == first

  change_the_facts(diocese, year, edit rng)
  _ = publish_to("{year}-revised", issued: "{year}")
  change_the_facts(diocese, year, edit rng)
  last = publish_to("{year}-final", issued: "{year}-revised")
  expect column(last, "billed") == column(first, "billed")
  expect column(last, "contribution") == column(publish_to("{year}-afresh"), "contribution")
  last
}

test "through revisions, mergers and years, a balance is all that was due less all that was billed" (
  seed: u64,
) with scenarios {
  set_time_limit(120s)
  diocese = ModelDiocese(seed)
  with_machine(() => {
    for name, text in diocese.files() { write_file("d/{name}", text) }
    var rng = random.new(seed), ledger = diocese.parishes.map(each => (each.id, each.balance))
    for year in 2027..=2029 {
      rows = publish_and_revise(diocese, year, edit rng)
      for row in rows {
        ledger.push((row["parish"], cents(row, "contribution") - cents(row, "billed")))
        own = ledger.filter(entry => diocese.heir(entry.0, year) == row["parish"])
        expect cents(row, "carried_forward") == own.sum(entry => entry.1)
      }

      expect column(rows, "carried_forward").sum() == ledger.sum(entry => entry.1)
      start_year(year + 1, contents("{year}-final/comparison.csv"))
    }
  })
}

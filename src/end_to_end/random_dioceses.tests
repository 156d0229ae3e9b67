// Compares what's published for random dioceses with the plain model.
import random
import server/scenarios { run_command }
import /src/model_diocese { Expected, ModelDiocese, Steps, dollars, expected_bills, expected_steps }
import /src/money { Money }
import ./dioceses { with_model }
import ./helpers {
  Row, cents, column, contents, expected_warnings, has_line, publish_to, spreadsheet_rows,
  start_year, unwrapped, write_relief, write_return,
}

fn shown(amount: Int) -> Text { Money.units(amount).text().with_commas() }

// All that the model says of one parish.
data Predicted { parish: Expected, steps: Steps, bill: Int }

fn Predicted.carried(self) -> Int { @parish.balance + @steps.contribution() - @bill }

// The columns of "How the target was shared", before the contribution.
fn Predicted.sharing(self) -> List<Int> {
  moved = @steps.first_round + @steps.raised - @steps.reduced + @steps.second_round
  [@steps.first_share, @steps.cut, @steps.relief, moved]
}

fn predict(diocese: ModelDiocese) -> List<Predicted> {
  parishes = diocese.expected()
  steps = expected_steps(diocese.target, diocese.minimum, parishes)
  bills = expected_bills(parishes, steps)
  List.filled_by(parishes.size, i => Predicted {
    parish: parishes[i],
    steps: steps[i],
    bill: bills[i],
  })
}

fn check_spreadsheet(rows: [Row], predicted: [Predicted], target: Int) {
  expect rows.map(row => row["parish"]) == predicted.map(each => each.parish.id)

  all_banded = max(predicted.sum(each => each.parish.banded), 1)
  for i, row in rows {
    Predicted { parish, steps, bill } = predicted[i]
    expect ["average_income", "banded_amount", "cap", "last_contribution"].map(name => row[name])
      == [parish.average, parish.banded, parish.cap, parish.last_contribution].map(dollars)
    expect (cents(row, "first_share") * all_banded - target * parish.banded).abs() < all_banded
    expect ["first_share", "cut_by_cap", "relief", "redistributed"].map(name => cents(row, name))
      == predicted[i].sharing()
    expect cents(row, "contribution") == steps.contribution() <= parish.cap
    expect ["brought_forward", "billed", "carried_forward"].map(name => cents(row, name))
      == [parish.balance, bill, predicted[i].carried()]
    expect row["notes"].contains("loss") == parish.has_loss
    expect row["notes"].contains("minimum") == (steps.raised > 0)
  }
}

fn check_comparison(comparison: Str, predicted: [Predicted], shortfall: Int, has_balances: Bool) {
  expect has_line(comparison, "Declared shortfall {shown(shortfall)}")
  expect has_line(comparison, "Settling up") == has_balances
  for each in predicted {
    Predicted { parish, steps, bill } = each
    sharing = each.sharing().map(shown).join(" ")
    expect has_line(comparison, "Parish ({parish.id}) {sharing} {shown(steps.contribution())}")

    settling = [parish.balance, steps.contribution(), bill, each.carried()].map(shown).join(" ")
    expect has_line(comparison, "Parish ({parish.id}) {settling}") == has_balances
    expect names_each_estimate(comparison, parish)
  }
}

fn names_each_estimate(report: Str, parish: Expected) -> Bool {
  parish.estimated.all(((id, year)) => report.contains("The {year} return of {id} is missing."))
}

fn check_statement_of_estimates(statement: Str, parish: Expected) {
  expect statement.contains("rests partly on ESTIMATED") == not parish.estimated.is_empty()
  expect statement.count(" is missing. Its ") == parish.estimated.size
  expect names_each_estimate(statement, parish)
}

fn check_statement_of_steps(statement: Str, steps: Steps, minimum: Int) {
  expect has_line(statement, "Redistributed in the first round {shown(steps.first_round)}")
  how_far = if steps.before_relief() == minimum { "to" } else { "towards" }
  expect has_line(statement, "Raised {how_far} the minimum {shown(steps.raised)}")
    == (steps.raised > 0)
  expect has_line(statement, "Reduced by others' minimums {shown(-steps.reduced)}")
    == (steps.reduced > 0)
  expect has_line(statement, "Contribution before relief {shown(steps.before_relief())}")
  expect has_line(statement, "Redistributed in the second round {shown(steps.second_round)}")
  expect has_line(statement, "Contribution {shown(steps.contribution())}")
}

const reasons_to_wait: List<Text> = [
  "It has relief",
  "leaves room for",
  "can't be below zero",
  "only what others can",
]

fn check_statement_of_bill(statement: Str, predicted: Predicted, has_balances: Bool) {
  expect statement.lines()[3]
    == if has_balances {
      "Bill from D: {shown(predicted.bill)}"
    } else {
      "Contribution to D: {shown(predicted.steps.contribution())}"
    }

  carried = predicted.carried()
  expect has_line(statement, "Carried forward {shown(carried)}") == has_balances
  expect carried == 0 or reasons_to_wait.any(reason => unwrapped(statement).contains(reason))
}

test "what's published for a random diocese agrees with a plain model" (seed: u64) with scenarios {
  set_time_limit(120s)
  diocese = ModelDiocese(seed)
  predicted = predict(diocese)
  shortfall = diocese.target - predicted.sum(each => each.steps.contribution())
  has_balances = predicted.any(each => each.parish.balance != 0)
  with_model(diocese, () => {
    outcome = run_command("publish d out")
    expect (outcome.exit_code, outcome.stderr) == (0, expected_warnings())
    expect shortfall >= 0 and outcome.stdout.ends_with("with a shortfall of {shown(shortfall)}.\n")

    check_spreadsheet(spreadsheet_rows("out"), predicted, diocese.target)
    check_comparison(contents("out/comparison.txt"), predicted, shortfall, has_balances)
    for each in predicted {
      statement = contents("out/parishes/{each.parish.id}.txt")
      check_statement_of_estimates(statement, each.parish)
      check_statement_of_steps(statement, each.steps, diocese.minimum)
      check_statement_of_bill(statement, each, has_balances)
    }
  })
}

// One parish files or corrects its 2025 return, and wins an appeal for relief.
fn change_the_facts(diocese: ModelDiocese, year: Int, edit rng: random.Rng) {
  parish = diocese.parishes[rng.below(diocese.parishes.size)]
  if parish.is_open(2025) {
    write_return(parish.id, "Bequest,{20_000 + rng.below(900_000)}")
  }

  if parish.is_open(year) {
    write_relief("{parish.id},{year},{rng.below(5) * 25},Appeal")
  }
}

// Publishes the year and revises it twice. Returns its final rows, which are in YEAR-final.
fn publish_and_revise(diocese: ModelDiocese, year: Int, edit rng: random.Rng) -> List<Row> {
  first = publish_to("{year}")
  expect publish_to("{year}-unchanged", issued: "{year}") == first

  change_the_facts(diocese, year, edit rng)
  _ = publish_to("{year}-revised", issued: "{year}")
  change_the_facts(diocese, year, edit rng)
  last = publish_to("{year}-final", issued: "{year}-revised")
  expect column(last, "billed") == column(first, "billed")
  expect column(last, "contribution") == column(publish_to("{year}-afresh"), "contribution")
  last
}

test "through revisions, mergers and years, a balance is all the contributions less all the bills" (
  seed: u64,
) with scenarios {
  set_time_limit(120s)
  diocese = ModelDiocese(seed)
  with_model(diocese, () => {
    var rng = random.new(seed), ledger = diocese.parishes.map(each => (each.id, each.balance))
    for year in 2027..=2029 {
      rows = publish_and_revise(diocese, year, edit rng)
      for row in rows {
        ledger.push((row["parish"], cents(row, "contribution") - cents(row, "billed")))
        own = ledger.filter(entry => diocese.heir(entry.0, year) == row["parish"])
        expect cents(row, "carried_forward") == own.sum(entry => entry.1)
      }

      expect column(rows, "carried_forward").sum() == ledger.sum(entry => entry.1)
      start_year(year + 1, contents("{year}-final/comparison.csv"))
    }
  })
}

// A comma in a number that's typed without quotes never changes what's read.
import random
import server/scenarios { run_command, write_file }
import /src/main { with_machine }
import ./dioceses { four_parishes, two_parishes, with_diocese, with_example }
import ./helpers { change, refusal, remove, write_relief }

const advice = "may be one amount or two cells; if it's one, put it in quotes, and if it's two, add .00 to the first"

test "a return's amount isn't cut short by spilling into a spare column" with scenarios {
  with_diocese(two_parishes, () => {
    write_file("d/returns/2025/bede.csv", "account,amount,notes\nOffertory,150,000\n")
    expect run_command("council d") == refusal(["returns/2025/bede.csv:2: 150,000 {advice}"])
  })
}

test "an amount that's split at its comma is refused" with scenarios {
  with_example(() => {
    write_file("d/returns/2025/san-jose.csv", "account,amount,notes\nColectas,150,000\n")
    change("contributions.csv", "99000,", "99,000")
    change("estimates.csv", "88000,From bank statements", "88,000")
    expect run_command("council d") == refusal([
      "returns/2025/san-jose.csv:2: 150,000 {advice}",
      "contributions.csv:2: 99,000 {advice}",
      "contributions.csv: cathedral needs a contribution for 2026, even if it was 0",
      "estimates.csv:2: 88,000 {advice}",
    ])
  })
}

test "what follows a decimal comma isn't taken for a reason" with scenarios {
  with_diocese(four_parishes, () => {
    why = "reason can't be only digits; if they're decimals, write them after a point, as in 12.5"
    write_relief("anne,2027,12,5")
    expect run_command("council d") == refusal(["relief.csv:2: {why}"])

    for file in ["relief.csv", "returns/2025/anne.csv"] { remove(file) }
    write_file("d/estimates.csv", "parish,year,assessable_income,reason\nanne,2025,88000,50\n")
    expect run_command("council d") == refusal(["estimates.csv:2: {why}"])
  })
}

const example_policy: Str = embed "../../example/policy.json"

// Has from one to seven digits, and may have a currency sign or cents.
fn written_amount(edit rng: random.Rng) -> Text {
  number = 1 + rng.below(Int(10).pow(1 + rng.below(7)) - 1)
  "{["", "$"][rng.below(2)]}{number.with_commas()}{["", ".50"][rng.below(2)]}"
}

// The headings and cells of a row, with spare columns among them and blank ones at the end.
fn with_spare_columns(needed: [(Text, Text)], edit rng: random.Rng) -> List<(Text, Text)> {
  var columns = copy needed
  for spare in 0..rng.below(3) {
    amount = written_amount(edit rng)
    cells: List<Text> = [amount, "({amount})", "note"]
    columns.push(("spare{spare}", cells[rng.below(3)]))
  }

  rng.shuffle(edit columns)
  for blank in 0..rng.below(4) { columns.push(("blank{blank}", "")) }
  columns
}

fn quoted_row(columns: [(Text, Text)]) -> Text { columns.map(each => "\"{each.1}\"").join(",") }

// Blank cells are left off the end while the row is too long, so that its length gives nothing
// away.
fn typed_row(columns: [(Text, Text)]) -> Text {
  var row = columns.map(each => each.1).join(",")
  while row.ends_with(",") and row.count(",") >= columns.size { _ = row.pop() }
  row
}

test "whatever its columns, a row that's typed without quotes is refused or read as it was meant" (
  seed: u64,
) with scenarios {
  set_time_limit(120s)
  var rng = random.new(seed)
  (amount, relief) = (written_amount(edit rng), written_amount(edit rng).repeat(rng.below(2)))
  files: List<(Text, List<(Text, Text)>)> = [
    ("returns/2025/a.csv", [("account", "Offertory"), ("amount", amount)]),
    (
      "contributions.csv",
      [("parish", "a"), ("year", "2026"), ("contribution", amount), ("relief", relief)],
    ),
    (
      "estimates.csv",
      [("parish", "a"), ("year", "2024"), ("assessable_income", amount), ("reason", "Bank")],
    ),
  ]
  sheets = files.map(((name, needed)) => (name, with_spare_columns(needed, edit rng)))

  with_machine(() => {
    write_file("d/policy.json", example_policy)
    write_file("d/parishes.csv", "parish,name,first_year,last_year,merged_into\na,A,,,")
    write_file("d/accounts.csv", "parish,account,category,sign\n,Offertory,offertory,")
    for (name, columns) in sheets {
      write_file("d/{name}", "{columns.map(each => each.0).join(",")}\n{quoted_row(columns)}")
    }

    meant = run_command("parish d a")
    expect (meant.exit_code, meant.stderr) == (0, "")
    for (name, columns) in sheets {
      change(name, "\n{quoted_row(columns)}", "\n{typed_row(columns)}")
      outcome = run_command("parish d a")
      expect outcome == meant or (outcome.exit_code == 1 and outcome.stderr.contains("{name}:2: "))
      change(name, "\n{typed_row(columns)}", "\n{quoted_row(columns)}")
    }
  })
}

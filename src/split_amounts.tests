import csv
import ./problems { Problems }
import ./sheet { Sheet }

data Gift is csv.Csv { account: Text, amount: Text }

// The amount in a sheet of one row, or else its problem.
fn amount_in(text: Str) -> Text {
  var problems = Problems(), found = ""
  Sheet { name: "g", text }.each_row<Gift>(edit problems, (_, cells) => {
    found = money.show(cells.amount("amount"))
  })

  found + problems.messages.join("\n")
}

test "a number beside an amount is accepted if the two can't be one" {
  expect amount_in(
    each(
      "account,amount,budget\nCandles,500.00,450",
      "account,amount,budget\nCandles,\"500\",450",
      "account,amount,budget\nCandles, 500, 450",
      "account;amount;budget\nCandles;500;450",
      "account,amount,budget\nCandles,500,4500",
      "account,amount,weeks\nCandles,500,52",
      "account,amount,notes\nCandles,500,100 boxes",
      "account,amount,notes\n401,500,",
      "account,budget,amount\nCandles,450,500",
      "account,amount,notes,low,high\nCandles,500,,400,600",
    )
  ) == "500.00"
}

test "a split in an earlier column isn't taken for the amount" {
  expect amount_in("account,budget,amount,notes\nPlate,140,000,150000")
    .starts_with("g:2: 140,000 may be one amount or two cells")
}

test "a split is found after blank lines and line breaks in cells" {
  expect amount_in("account,amount,\"Our\r\nnotes\"\r\n\r\n\"Sunday\r\nplate\",-$150,000.25\r\n")
    .starts_with("g:4: -$150,000.25 may be one amount or two cells")
}

test "a split in a spare column is found wherever it would move a cell that's read" {
  expect amount_in(
    each(
      "account,change,amount,notes,checked\nPlate,(1,140,000),150000",
      "amount,budget,account,notes\n150000,1,140,Plate",
    )
  ).contains("1,140 may be one amount or two cells")
}

test "one split is found among many numbers that only look like halves" {
  headings = "account,{",".repeat(1000)}amount,notes"
  quoted = `"1","140",`.repeat(249)
  expect amount_in("{headings}\nPlate,{quoted}\"2\",500,x,x,{quoted}7,") == "7.00"
  expect amount_in("{headings}\nPlate,{quoted}2,500,x,x,{quoted}7,")
    .starts_with("g:2: 2,500 may be one amount or two cells")
}

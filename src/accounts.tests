import ./register { Parish }

const common_rules = """
  parish,account,category,sign
  ,Plate,offertory,
  ,Peter's Pence,passed_on,
  ,INCOME,not_income,

  """

// Reads a return of the parish anne, and gives its entries and the problems.
fn read(own_rules: Str, lines: Str) -> (List<Entry>, Text) {
  register = Register([Parish { id: "anne", name: "Anne" }, Parish { id: "bede", name: "Bede" }])
  var problems = Problems()
  chart = read_chart(Sheet { name: "a", text: common_rules + own_rules }, register, edit problems)
  sheet = Sheet { name: "r", text: "account,amount\n{lines}" }
  entries = chart.read_entries("anne", sheet) catch found {
    problems.add_all(found)
    []
  }

  (entries, problems.messages.join("\n"))
}

test "an account is found whatever its case, and a heading is skipped" {
  (entries, problems) = read("bede,Plate,rents,", "Income,\n PLATE ,\"$1,200\"")
  expect entries == [Entry { account: "PLATE", amount: 1_200, treatment: :income(:offertory) }]
  expect problems == ""
}

test "a parish's own rule comes first, and may reverse the sign" {
  expect read("anne,Plate,fees,reversed\nanne,Sent,passed_on from fees,", "Plate,(90)\nSent,5").0
    == [
      Entry { account: "Plate", amount: 90, treatment: :income(:fees) },
      Entry { account: "Sent", amount: 5, treatment: :passed_on_from(:fees) },
    ]
}

test "a parish can't turn a diocesan collection into income" {
  expect read("anne,peter's pence,offertory,", "Peter's Pence,5").1
    .starts_with(`r:2: "Peter's Pence" is passed on`)
}

test "a parish can't leave the payment of a diocesan collection in its income" {
  own = each("not_income", "passed_on")
  expect read(
    ",Sent,passed_on from offertory,\nanne,Sent,{own},",
    "Plate,500\nSent,{each("120", "")}",
  ).1
    == `r:3: "Sent" is passed on from offertory in every parish, `
      + "so accounts.csv has to take it out of a category here too"
}

test "whatever a parish's own rule says, a diocesan collection is refused or isn't assessed" {
  own = each(
    "offertory",
    "fees",
    "not_income",
    "passed_on",
    "passed_on from offertory",
    "passed_on from fees",
  )
  sign = each("", "reversed")
  common = each("passed_on", "passed_on from offertory")

  // The parish received 500 for itself, and 120 for a charity.
  plate = if common == "passed_on" { 300 } else { 420 }
  (entries, problems) = read(
    ",Fees,fees,\n,Sent,{common},\nanne,Sent,{own},{sign}",
    "Plate,{plate}\nFees,200\nSent,{if sign == "" { 120 } else { -120 }}",
  )
  if problems == "" { expect income.assess(entries, Map()).assessable <= 500 }
}

test "a parish may take a diocesan collection out of another category" {
  expect read(",Sent,passed_on from offertory,\nanne,Sent,passed_on from fees,reversed", "Sent,-5")
    == ([Entry { account: "Sent", amount: 5, treatment: :passed_on_from(:fees) }], "")
}

test "a collection that's still owed at the year's end can come out in the year it was received" {
  rules = ",Sent,passed_on from offertory,\n,Still owed,passed_on from offertory,\n"
    + ",Owed from last year,passed_on from offertory,reversed"
  lines = each("Plate,620\nStill owed,120", "Plate,500\nSent,120\nOwed from last year,120")
  (entries, problems) = read(rules, lines)
  expect problems == ""
  expect income.assess(entries, Map()).assessable == 500
}

test "nothing in a return is guessed" {
  expect read("bede,Bingo,fundraising,", "Bingo,5").1 == `r:2: "Bingo" isn't mapped in accounts.csv`
  expect read("", "Plate,").1 == `r:2: "" isn't an amount such as 1,234.50`
}

test "a collection may be left blank, but not a payment that comes out of income" {
  expect read("", "Peter's Pence,") == ([], "")
  expect read(",Sent,passed_on from offertory,", "Sent,").1
    == `r:2: "" isn't an amount such as 1,234.50`
}

test "a mistake in the chart is reported" {
  expect read(",plate,rents,", "").1 == `a:5: "plate" is already mapped`
  expect read("ann,Hall,rents,", "").1 == "a:5: ann isn't in parishes.csv"
  expect read(",Hall,rents,minus", "").1 == "a:5: sign must be blank or reversed"
  expect read(",Hall,{each("rent", "", "passed_on from x")},", "").1
    .starts_with("a:5: category must be")
}

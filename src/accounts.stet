// Maps each parish's own accounts to the common categories, and reads its returns.
import csv
import unicode
import ./income { Category, Entry, Treatment }
import ./problems { Mistake, Problems }
import ./register { ParishId, Register }
import ./sheet { Sheet }

// Some books show income as a credit, or a payment, with a minus sign. Those are reversed.
data Rule { treatment: Treatment, is_reversed: Bool }

// A rule with no parish is for all of them. An account is kept as its `unicode.name_key`.
pub type Chart { rules: Map<(ParishId?, Text), Rule> }

data ChartRow is csv.Csv { parish: ParishId?, account: Text, category: Text, sign: Text }
data ReturnRow is csv.Csv { account: Text, amount: Text }

pub fn read_chart(sheet: Sheet, register: Register, edit problems: Problems) -> Chart {
  var chart = Chart { rules: Map() }
  sheet.each_row<ChartRow>(edit problems, (row, _) => {
    if row.parish is some(id) and not register.parishes.has(id) {
      fail Mistake("{id} isn't in parishes.csv")
    }

    if row.sign is not "" | "reversed" { fail Mistake("sign must be blank or reversed") }

    treatment = parse_treatment(row.category) else fail Mistake(
      "category must be one of {Category.all.map(each => each.name).join(", ")}, not_income, passed_on, or passed_on from CATEGORY"
    )
    key = (row.parish, unicode.name_key(row.account))
    if chart.rules.has(key) { fail Mistake("\"{row.account}\" is already mapped") }
    chart.rules[key] = Rule { treatment, is_reversed: row.sign == "reversed" }
  })

  chart
}

fn parse_treatment(text: Str) -> Treatment? {
  match text.lower_ascii().words().list() {
    ["not_income"] => :not_income
    ["passed_on"] => :passed_on
    ["passed_on", "from", name] => :passed_on_from(try Category.from_name(name))
    [name] => :income(try Category.from_name(name))
    else => none
  }
}

// What the parish's own rule says of an account, or else what the rule for all parishes says.
spec fn Chart.treatment(self, parish: ParishId, key: Text) -> Treatment? {
  (@rules.get((parish, key)) else @rules.get((none, key)))?.treatment
}

// Whether this treatment keeps out of income what the rule for all parishes says is passed on.
spec fn Chart.keeps_passed_on(self, key: Text, treatment: Treatment) -> Bool {
  match @rules.get((none, key))?.treatment {
    some(:passed_on) => treatment is not :income(_)
    some(:passed_on_from(_)) => treatment is :passed_on_from(_)
    else => true
  }
}

// A parish's own rule comes first, except that it can't leave a collection in its income.
fn Chart.rule(self, parish: ParishId, account: Str) -> Rule {
  claim if succeeds {
    result.treatment == @treatment(parish, unicode.name_key(account))
  }

  claim succeeds
    == (@treatment(parish, unicode.name_key(account)) is some(treatment)
      and @keeps_passed_on(unicode.name_key(account), treatment))

  key = unicode.name_key(account)
  common = @rules.get((none, key))
  rule = @rules.get((parish, key))
    else common
    else fail Mistake("\"{account}\" isn't mapped in accounts.csv")
  if common?.treatment is some(:passed_on | :passed_on_from(_)) and rule.treatment is :income(_) {
    fail Mistake(
      "\"{account}\" is passed on in every parish, so accounts.csv can't make it income here"
    )
  }

  // The receipt was booked as income, so merely ignoring the payment would leave it there.
  if common?.treatment is some(:passed_on_from(source))
      and rule.treatment is not :passed_on_from(_) {
    fail Mistake(
      "\"{account}\" is passed on from {source} in every parish, so accounts.csv has to take it out of a category here too"
    )
  }

  rule
}

// Whether each line is treated as accounts.csv says, and none leaves a collection in income.
pub spec fn Chart.maps(self, parish: ParishId, entries: [Entry]) -> Bool {
  every entry in entries {
    key = unicode.name_key(entry.account)
    @treatment(parish, key) == entry.treatment and @keeps_passed_on(key, entry.treatment)
  }
}

// The lines of a return. Fails with every problem that it finds.
pub fn Chart.read_entries(self, parish: ParishId, sheet: Sheet) -> List<Entry> {
  claim if succeeds { @maps(parish, result) }

  var problems = Problems(), entries = List<Entry>()
  sheet.each_row<ReturnRow>(edit problems, (row, cells) => {
    rule = @rule(parish, row.account)

    // Only a line that can't matter, such as a heading, may be blank.
    if row.amount.is_empty() and rule.treatment is :not_income | :passed_on { return }

    amount = cells.amount("amount")
    entries.push(Entry {
      account: row.account,
      amount: if rule.is_reversed { -amount } else { amount },
      treatment: rule.treatment,
    })
  })

  problems.stop_if_any()

  entries
}

import ./bands { Band }
import ./caps { Caps }
import ./history { Gaps, Period }
import ./money { Amount, SignedAmount, TooLarge }
import ./register { ParishId }
import ./sample_books { books }
import ./standings { Hardship, LastYear }

fn diocese() -> Diocese {
  Diocese {
    policy: Policy {
      diocese: "D",
      year: 2026,
      target: 300,
      average: Period { from: 2024, to: 2024 },
      bands: [Band { above: 0, percent: 10 }],
      caps: Caps { increase_percent: 10 },
    },
    books: books([("alone", 2024, 1_000), ("hill", 2024, 1_500), ("port", 2024, 500)]),
    last_year: Map(),
    hardships: Map(),
  }
}

fn Diocese.contributions(self) -> Text {
  assess(self).parishes
    .map(each => "{each.standing.family.head.id} {each.contribution.amount}")
    .join(", ")
}

test "a new union pays on its forerunners' income, and a parish too new for a return pays nothing" {
  expect diocese().contributions() == "alone 100.00, union 200.00, young 0.00"
}

test "an increase is measured from all that the family contributed, before relief" {
  var sample = diocese()
  sample.last_year["hill"] = LastYear { contribution: 60, relief: 40 }
  sample.last_year["port"] = LastYear { contribution: 50 }
  expect sample.contributions() == "alone 135.00, union 165.00, young 0.00"
}

test "hardship relief goes to the parish that was granted it" {
  var sample = diocese()
  sample.hardships["alone"] = Hardship { percent: 20, reason: "flood" }
  expect sample.contributions() == "alone 80.00, union 220.00, young 0.00"
}

test "a merged parish's relief doesn't pass to its successor" {
  var sample = diocese()
  sample.hardships["hill"] = Hardship { percent: 20, reason: "flood" }
  expect sample.contributions() == "alone 100.00, union 200.00, young 0.00"
}

fn with_balances(balances: [(ParishId, SignedAmount)]) -> Diocese {
  Diocese {
    ..diocese(),
    last_year: Map.of(
      balances,
      ((id, carried_forward)) => (id, LastYear { contribution: 0, carried_forward }),
    ),
  }
}

test "a merged parish brings forward its own balance and its forerunners'" {
  sample = with_balances([("alone", 1), ("vale", 20), ("port", -300), ("union", 4_000)])
  expect assess(sample).parishes.map(each => each.standing.last_year.carried_forward)
    == [1, 3_720, 0]
}

test "a merger that takes a balance past a trillion is refused" {
  most: SignedAmount = 1_000_000_000_000
  expect with_balances([("union", most), ("hill", 1)]).contributions() fails TooLarge {}
  expect with_balances([("union", most), ("hill", 1), ("port", -1)]).contributions()
    == diocese().contributions()
}

test "the gaps of every parish are reported together" {
  expect Diocese { ..diocese(), books: books([("hill", 2024, 1)]) }.contributions() fails Gaps {
    returns: [("alone", 2024), ("port", 2024)],
  }
}

test "a total that's too large is refused" {
  most: Amount = 1_000_000_000_000
  filed = books([("alone", 2024, 1), ("hill", 2024, most), ("port", 2024, each(0, 1))])
  expect Diocese { ..diocese(), books: filed }.contributions() fails TooLarge {}

  var sample = diocese()
  sample.last_year["alone"] = LastYear { contribution: most, relief: 1 }
  expect sample.contributions() fails TooLarge {}
}

const caps = Caps { percent_of_income: 12, increase_percent: 10, maximum: 50_000 }

test "the lowest cap applies" {
  expect caps.lowest(Payer { income: 100_000, last_year: 20_000 })
    == Cap { kind: :income, amount: 12_000 }
  expect caps.lowest(Payer { income: 100_000, last_year: 9_000 })
    == Cap { kind: :increase, amount: 9_900 }
  expect caps.lowest(Payer { income: 900_000, last_year: 49_000 })
    == Cap { kind: :maximum, amount: 50_000 }
}

test "a parish that contributed nothing isn't held at nothing for ever" {
  expect caps.lowest(Payer { income: 100_000, last_year: 0 }).amount == 12_000
}

test "with no caps, a parish still can't be asked for more than its income" {
  expect Caps {}.lowest(Payer { income: 700, last_year: 1 }).amount == 700
}

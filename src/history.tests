import ./sample_books { books }

fn average(head: ParishId, filed: [(ParishId, Year, Amount)], to: Year = 2025) -> Amount {
  sample = books(filed)
  families = sample.register.families(2027)
  family = families.first_where(each => each.head.id == head) else panic("it's in the sample")
  History(sample, family.members, Period { from: 2023, to }, 10).average
}

test "only the years of the period are averaged" {
  expect average("alone", [
    ("alone", 2022, 999),
    ("alone", 2023, 100),
    ("alone", 2024, 200),
    ("alone", 2025, 200),
  ]) == 166.66
}

test "a missing year doesn't pull the average down" {
  expect average("alone", [("alone", 2023, 100)]) == 110
}

test "merged parishes are added up for each year" {
  expect average("union", [
    ("vale", 2023, 100),
    ("hill", 2023, 200),
    ("port", 2023, 300),
    ("hill", 2024, 350),
    ("port", 2024, 350),
    ("union", 2025, 800),
  ]) == 700
}

test "the years before a parish opened aren't averaged as zeros" {
  expect average("young", [("young", 2025, 90)]) == 90
  expect average("young", [], to: 2024) == 0
}

test "a year counts if only a forerunner was open in it, and counts once however many were" {
  sample = books([("vale", 2021, 10), ("hill", 2021, 20), ("port", 2021, 30)])
  members = sample.register.families(2027)[1].members
  history = History(sample, members, Period { from: 2021, to: 2025 }, 0)
  expect (history.figures.size, history.years, history.average) == (12, 5, 60)
}

test "every return that can't be estimated is reported" {
  expect average("alone", []) fails Gaps {
    returns: [("alone", 2023), ("alone", 2024), ("alone", 2025)],
  }
}

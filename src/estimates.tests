import ./sample_books { books }

fn Books.amount(self, parish: ParishId, year: Year) -> Amount? { @figure(parish, year, 10)?.amount }

test "a missing return is the latest before it, raised for each year since" {
  sample = books([("alone", 2021, 50), ("alone", 2022, 100), ("alone", 2025, 900)])
  expect sample.amount("alone", 2022) == 100
  expect sample.amount("alone", 2023) == 110
  expect sample.amount("alone", 2024) == 120
}

test "with nothing earlier, the next return is used as it is" {
  expect books([("alone", 2024, 100), ("alone", 2025, 900)]).amount("alone", 2022) == 100
}

test "the finance office's estimate beats any other, but not a return" {
  var sample = books([("alone", 2022, 100)])
  for year in 2022..=2023 {
    sample.estimates[("alone", year)] = OfficeEstimate { assessable: 70, reason: "fire" }
  }

  expect sample.amount("alone", 2022) == 100
  expect sample.amount("alone", 2023) == 70
  expect sample.amount("alone", 2024) == 77
}

test "an estimate after a merger covers each parish that merged, once" {
  before = books([("vale", 2023, 100), ("hill", 2023, 200), ("port", 2024, 1_000)])
  expect before.amount("hill", 2024) == 330
  expect before.amount("union", 2025) == 1_460

  after = books([("vale", 2023, 100), ("hill", 2024, 400), ("port", 2024, 1_000)])
  expect after.amount("union", 2025) == 1_540
}

test "there's no estimate from figures that cover too little or too much" {
  expect books([("hill", 2023, 200)]).amount("hill", 2024) is none
  expect books([("hill", 2024, 300)]).amount(each("hill", "vale"), 2023) is none
}

test "zero is accepted from a return, but never as an estimate" {
  sample = books([("alone", 2022, 0)])
  expect sample.amount("alone", 2022) == 0
  expect sample.amount("alone", each(2021, 2023)) is none
  expect sample.amount("young", 2025) is none
}

test "the uplift is rounded down once, and isn't compounded" {
  expect books([("alone", 2020, 100.19)]).amount("alone", 2023) == 130.22
}

test "an estimate reaches the ends of the calendar, and stops at a trillion" {
  expect books([("alone", 1000, 10)]).amount("alone", 9999) == 9_009
  expect books([("alone", 9999, 10)]).amount("alone", 1000) == 10
  expect books([]).amount("alone", each(1000, 9999)) is none
  expect books([("alone", 1000, 1_000_000_000_000)]).amount("alone", each(1001, 9999)) is none
}

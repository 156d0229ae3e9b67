const three_bands: Bands = [
  Band { above: 10_000, percent: 5 },
  Band { above: 100_000, percent: 10 },
  Band { above: 500_000, percent: 12.5 },
]

test "each rate applies only to the income inside its band" {
  expect banded_amount(three_bands, each(0, 9_999, 10_000)) == 0
  expect banded_amount(three_bands, 100_000) == 4_500
  expect banded_amount(three_bands, 100_001) == 4_500.10
  expect banded_amount(three_bands, 600_000) == 57_000
}

test "bands have to rise" {
  expect Bands.of(List<Band>()) is none
  expect Bands.of(three_bands.reversed()) is none
  expect Bands.of(three_bands + [Band { above: 500_000, percent: 15 }]) is none
}

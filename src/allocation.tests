import ./bands { Band }

const flat: Bands = [Band { above: 0, percent: 10 }]
const tenth_more = Caps { increase_percent: 10 }

fn Allocation.amounts(self) -> List<Money> { @contributions.map(each => Money(each.amount)) }

test "what a cap cuts off goes to the others, until they reach their own caps" {
  payers = [
    Payer { income: 100_000, last_year: 5_000 },
    Payer { income: 100_000, last_year: 10_000 },
    Payer { income: 200_000, last_year: 30_000 },
  ]
  expect allocate(40_000, flat, tenth_more, payers).amounts() == [5_500, 11_000, 23_500]

  short = allocate(50_000, flat, tenth_more, payers)
  expect short.amounts() == [5_500, 11_000, 33_000]
  expect short.shortfall == 500
}

test "relief comes off the capped share, and the others make it up" {
  payers = [
    Payer { income: 100_000, last_year: 5_000, relief: 50 },
    Payer { income: 100_000, last_year: 20_000 },
  ]
  expect allocate(20_000, flat, tenth_more, payers).amounts() == [2_750, 17_250]
}

test "relief comes off what the first round adds too" {
  payers = [
    Payer { income: 100_000, last_year: 5_000 },
    Payer { income: 100_000, last_year: 0, relief: 50 },
    Payer { income: 100_000, last_year: 0 },
  ]
  expect allocate(30_000, flat, tenth_more, payers).amounts() == [5_500, 6_125, 18_375]
}

test "each round gives its own odd cent to the earlier of two that tie" {
  payers = [
    Payer { income: 100_000, last_year: 0 },
    Payer { income: 100_000, last_year: 0 },
    Payer { income: 100_000, last_year: 0, relief: 0.01 },
    Payer { income: 100_000, last_year: 99.99 },
  ]
  expect allocate(400, flat, Caps { increase_percent: 0 }, payers).amounts()
    == [100.02, 100, 99.99, 99.99]
}

test "relief stands even if it leaves a shortfall" {
  alone = allocate(1_000, flat, Caps {}, [Payer { income: 100_000, last_year: 0, relief: 25 }])
  expect alone.amounts() == [750]
  expect alone.shortfall == 250
}

test "a shortfall leaves a relieved parish below its cap, and every other at its own" {
  payers = [
    Payer { income: 100_000, last_year: 20_000, relief: 50 },
    Payer { income: 100_000, last_year: 10_000 },
  ]
  short = allocate(20_000, flat, tenth_more, payers)
  expect short.contributions.map(each => Money(each.cap.amount)) == [22_000, 11_000]
  expect short.amounts() == [5_000, 11_000]
  expect short.shortfall == 4_000
}

test "a parish is brought to its cap only once the others pay at its rate" {
  payers = [
    Payer { income: 100_000, last_year: 5_000 },
    Payer { income: 100_000, last_year: 12_000 },
    Payer { income: 200_000, last_year: 30_000 },
  ]
  expect allocate(40_000, flat, tenth_more, payers).amounts() == [5_500, 11_500, 23_000]
}

test "only full relief lets a parish pay nothing" {
  (relief, amount) = each((Rate(100), Money(0)), (99.99, 0.10), (0.01, 999.90))
  payers = [
    Payer { income: 100_000, last_year: 0, relief },
    Payer { income: 100_000, last_year: 0 },
  ]
  expect allocate(2_000, flat, Caps {}, payers).amounts() == [amount, Money(2_000) - amount]
}

test "if the bands charge nobody, the whole target is a shortfall" {
  high: Bands = [Band { above: 5_000, percent: 10 }]
  expect allocate(100, high, Caps {}, [Payer { income: 4_000, last_year: 50 }]).shortfall == 100
  expect allocate(100, high, Caps {}, []).shortfall == 100
}

type Thousands = Int where 1 <= it <= 500
data Sample { income: Thousands, last_year: Thousands, has_half_relief: Bool }

// Rounds each share down to whole cents, and gives each odd cent to whoever is furthest behind.
fn model_first_shares(target: Int, incomes: [Int]) -> List<Int> {
  var shares = incomes.map(income => target * income / incomes.sum())
  while shares.sum() < target {
    ahead = List.filled_by(shares.size, i => shares[i] * incomes.sum() - target * incomes[i])
    furthest_behind = ahead.find_min_by(amount => amount) else break
    shares[furthest_behind] += 1
  }

  shares
}

// The model works in cents. A round charges one further rate on each weight, as far as each cap
// allows, and finds the rate that meets the target by bisection.
fn model_round(target: Int, before: [Int], weights: [Int], limits: [Int]) -> List<F64> {
  var low = 0.0, high = 1.0, amounts = List<F64>()
  for _ in 0..60 {
    rate = (low + high) / 2
    amounts =
      List.filled_by(before.size, i => min(F64(limits[i]), F64(before[i]) + F64(weights[i]) * rate))
    if amounts.sum() < F64(target) { low = rate } else { high = rate }
  }

  amounts
}

test "each contribution is within a cent of the model's" (
  target: Thousands,
  samples: List<Sample>,
) {
  payers = samples.map(sample => Payer {
    income: Money(sample.income * 1_000),
    last_year: Money(sample.last_year * 100),
    relief: if sample.has_half_relief { 50 } else { 0 },
  })

  caps = Caps { percent_of_income: 20, increase_percent: 10 }
  found = allocate(Money(target * 1_000), flat, caps, payers).contributions

  incomes = samples.map(sample => sample.income * 100_000)
  limits = samples.map(sample => min(sample.income * 20_000, sample.last_year * 11_000))
  first = model_first_shares(target * 100_000, incomes)
  in_full = found.map(each => each.before_relief().units)
  for i, expected in model_round(target * 100_000, first, incomes, limits) {
    expect (F64(in_full[i]) - expected).abs() < 1
  }

  var relieved = copy in_full, weights = copy incomes
  for i, sample in samples {
    if sample.has_half_relief { (relieved[i], weights[i]) = (in_full[i] / 2, 0) }
  }

  for i, expected in model_round(target * 100_000, relieved, weights, limits) {
    expect (F64(found[i].amount.units) - expected).abs() < 1
  }
}

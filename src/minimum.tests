fn at(amount: Amount, cap: Amount = 1_000_000) -> AfterFirstRound {
  AfterFirstRound { amount, cap }
}

test "what's added comes off the others, by how far above the minimum each stands" {
  parishes = [at(0), at(70), at(100), at(200), at(500)]
  expect adjust(100, parishes, 0).changes == [100, 30, 0, -26, -104]
}

test "an odd cent comes off the earlier of two that tie" {
  expect adjust(100, [at(99.99), at(200), at(200)], 0).changes == [0.01, -0.01, 0]
}

test "what's added first makes up what the first round couldn't place" {
  (unplaced, made_up, reduction) = each((Amount(40), 40, Money(60)), (100, 100, 0), (250, 100, 0))
  adjusted = adjust(100, [at(0), at(500)], unplaced)
  expect adjusted.changes == [100, -reduction]
  expect adjusted.funding.made_up() == Money(made_up)
}

test "a parish is raised only as far as its cap" {
  parishes = [at(0, cap: 60), at(40, cap: 40), at(0, cap: 0), at(500)]
  expect adjust(100, parishes, 0).changes == [60, 0, 0, -60]
}

test "if there isn't enough, those above stop at the minimum, and those below share what there is" {
  expect adjust(100, [at(0), at(50), at(120)], 10).changes == [20, 10, -20]
  expect adjust(100, [at(0), at(50), at(100)], 0).changes == [0, 0, 0]
  expect adjust(100, [], 10).funding.made_up() == 0
}

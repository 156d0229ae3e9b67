fn share(amount: Amount, cap: Amount = 1_000_000) -> Share { Share { amount, cap } }

test "what's added comes off the others, by how far above the minimum each stands" {
  shares = [share(0), share(70), share(100), share(200), share(500)]
  expect adjust(100, shares, 0).changes == [100, 30, 0, -26, -104]
}

test "an odd cent comes off the earlier of two that tie" {
  expect adjust(100, [share(99.99), share(200), share(200)], 0).changes == [0.01, -0.01, 0]
}

test "what's added first makes up what the first round couldn't place" {
  (unplaced, made_up, reduction) = each((Amount(40), 40, Money(60)), (100, 100, 0), (250, 100, 0))
  adjusted = adjust(100, [share(0), share(500)], unplaced)
  expect adjusted.changes == [100, -reduction]
  expect adjusted.funding.made_up() == Money(made_up)
}

test "a parish is raised only as far as its cap" {
  shares = [share(0, cap: 60), share(40, cap: 40), share(0, cap: 0), share(500)]
  expect adjust(100, shares, 0).changes == [60, 0, 0, -60]
}

test "if there isn't enough, those above stop at the minimum, and those below share what there is" {
  expect adjust(100, [share(0), share(50), share(120)], 10).changes == [20, 10, -20]
  expect adjust(100, [share(0), share(50), share(100)], 0).changes == [0, 0, 0]
  expect adjust(100, [], 10).funding.made_up() == 0
}

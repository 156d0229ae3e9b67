fn stake(weight: Amount, room: Amount) -> Stake { Stake { weight, room } }

test "odd cents go to the earlier of those that tie" {
  expect split(1, [5, 5, 5]) == [0.34, 0.33, 0.33]
}

test "what one can't take may fill another, and is passed on again" {
  sharing = fill(90, [stake(1, 35), stake(1, 10), stake(1, 100)])
  expect sharing.shares == [35, 10, 45]
  expect sharing.left_over == 0
}

test "what nobody has room for is left over" {
  sharing = fill(90, [stake(1, 35), stake(0, 100), stake(2, 10)])
  expect sharing.shares == [35, 0, 10]
  expect sharing.left_over == 45
  expect fill(90, []).left_over == 90
}

test "an odd cent doesn't go to one who has no room for it" {
  expect fill(1, [stake(1, 0.33), stake(1, 1), stake(1, 1)]).shares == [0.33, 0.34, 0.33]
}

test "more room for one never costs another more than an odd cent" (
  sum: Amount,
  first: Stake,
  others: List<Stake>,
) {
  before = fill(sum, [stake(first.weight, 0)] + others).shares
  after = fill(sum, [first] + others).shares
  for i in 1..after.size { expect after[i] <= before[i] + 0.01 }
}

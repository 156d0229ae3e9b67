// Contributes 100, with room for 50 more.
fn owing(balance: SignedAmount) -> Position { Position { balance, contribution: 100, cap: 150 } }

fn relieved(balance: SignedAmount) -> Position { Position { ..owing(balance), has_relief: true } }

test "balances that match are settled in full" {
  expect settle([owing(30), owing(0), owing(-10), owing(-20)]).bills == [130, 100, 90, 80]
}

test "a parish pays only up to its cap, and takes only up to its contribution" {
  expect settle([owing(80), owing(-80)]).bills == [150, 50]
  expect settle([owing(50), owing(50), owing(25), owing(-125)]).bills == [140, 140, 120, 0]
}

test "a parish with relief pays nothing of its balance, but takes what it's owed" {
  expect settle([relieved(30), owing(10), relieved(-40)]).bills == [100, 110, 90]
}

test "the larger side shares by what each could settle, and not by their balances" {
  expect settle([owing(900), owing(25), owing(-30)]).bills == [120, 110, 70]
  expect settle([owing(-900), owing(-50), owing(30)]).bills == [80, 90, 130]
}

test "an odd cent goes to the earlier of those that tie, on either side" {
  expect settle([owing(1), owing(1), owing(-0.01)]).bills == [100.01, 100, 99.99]
  expect settle([owing(-1), owing(-1), owing(0.01)]).bills == [99.99, 100, 100.01]
}

test "a balance that nothing matches isn't settled" {
  expect settle([owing(each(-30, 30)), owing(0)]).bills == [100, 100]
  expect settle([]).bills == []
}

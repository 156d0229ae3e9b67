// Turns contributions into bills, by setting what some parishes owe against what others are owed.
import ./money { Amount, Money, SignedAmount }
import ./sharing { is_in_proportion }

// What settling up needs to know of a parish. Its balance is above zero if the parish owes it.
pub data Position {
  balance: SignedAmount,
  contribution: Amount,
  cap: Amount,
  has_relief: Bool = false,
} where contribution <= cap

// The bill is within the cap, moves the balance only towards zero and never past it, and isn't
// raised for a parish with relief.
pub spec fn Position.allows(self, bill: Money) -> Bool {
  0 <= bill <= @cap
    and min(@balance.units, 0)
      <= @balance.units + @contribution.units - bill.units
      <= max(@balance.units, 0)
    and if @has_relief { bill <= @contribution }
}

pub fn Position.can_pay(self) -> Amount {
  claim @allows(@contribution + result) and not @allows(@contribution + result + 0.01)

  if @balance <= 0 or @has_relief { 0 } else { min(Money(@balance), @cap - @contribution) }
}

pub fn Position.can_take(self) -> Amount {
  claim @allows(@contribution - result) and not @allows(@contribution - result - 0.01)

  if @balance >= 0 { 0 } else { min(-Money(@balance), Money(@contribution)) }
}

// What those that owe can pay, and those that are owed can take, in all.
pub data Sides { can_pay: Amount, can_take: Amount }

pub fn Sides.settled(self) -> Amount { min(@can_pay, @can_take) }

// The smaller side settles all that it can, and the other shares that total in proportion.
pub spec fn Sides.give(self, position: Position, bill: Amount) -> Bool {
  if position.balance > 0 {
    is_settled_part(bill - position.contribution, position.can_pay(), @can_pay, @can_take)
  } else {
    is_settled_part(position.contribution - bill, position.can_take(), @can_take, @can_pay)
  }
}

pub spec fn is_settled_part(
  part: Money,
  most: Amount,
  own_side: Amount,
  other_side: Amount,
) -> Bool {
  if own_side <= other_side {
    part == most
  } else {
    is_in_proportion(part, other_side, most, own_side)
  }
}

pub data Settlement { bills: List<Amount>, sides: Sides }

// The bills are in the same order as the positions.
pub fn settle(positions: [Position]) -> Settlement {
  claim result.bills.size == positions.size

  // What's paid is what's taken, so the diocese raises the same sum.
  claim result.bills.sum() == positions.sum(each => each.contribution)
  claim every i, each in positions { each.allows(result.bills[i]) }

  claim result.sides.can_pay == positions.sum(each => each.can_pay())
  claim result.sides.can_take == positions.sum(each => each.can_take())
  claim every i, each in positions { result.sides.give(each, result.bills[i]) }

  can_pay: List<Amount> = positions.map(each => each.can_pay())
  can_take: List<Amount> = positions.map(each => each.can_take())
  sides = Sides { can_pay: can_pay.sum(), can_take: can_take.sum() }
  paid = sharing.share_within(sides.settled(), can_pay)
  taken = sharing.share_within(sides.settled(), can_take)
  bills: List<Amount> =
    List.filled_by(positions.size, i => Amount(positions[i].contribution + paid[i] - taken[i]))
  prove paid.sum() == taken.sum()
  prove bills.sum() == positions.sum(each => each.contribution) + paid.sum() - taken.sum()
  Settlement { bills, sides }
}

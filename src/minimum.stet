// Raises parishes to the minimum contribution, and finds the money for that.
import ./money { Amount, Money }
import ./sharing { is_in_proportion, share_within }

// Where a parish stands when the minimum is applied.
pub data AfterFirstRound { amount: Amount, cap: Amount } where amount <= cap

// A cap outranks the minimum, so a parish lacks no more than its cap leaves room for.
pub fn AfterFirstRound.lacking(self, minimum: Amount) -> Amount {
  claim result == max(min(minimum, @cap) - @amount, 0)

  if @amount < minimum { min(minimum, @cap) - @amount } else { 0 }
}

pub fn AfterFirstRound.spare(self, minimum: Amount) -> Amount {
  claim result == max(@amount - minimum, 0)

  if @amount > minimum { @amount - minimum } else { 0 }
}

// The diocese's totals, from which each parish's part follows.
pub data Funding {
  lacking: Amount,   // how far the parishes stand below the minimum, within their caps
  unplaced: Amount,  // what the first round couldn't place
  spare: Amount,     // how far the others stand above it
}

// This is less than what's lacking only if the target is too small to go round.
pub fn Funding.added(self) -> Amount { min(Money(@lacking), @unplaced + @spare) }

// What's added first makes up what couldn't be placed, and the rest is taken off the others.
pub fn Funding.made_up(self) -> Amount { min(@lacking, @unplaced) }

pub fn Funding.taken_off(self) -> Amount { @added() - @made_up() }

// Those below the minimum share what's added, and those above it share what's taken off.
pub spec fn Funding.gives(self, parish: AfterFirstRound, minimum: Amount, change: Money) -> Bool {
  if parish.amount < minimum {
    is_part_of(@added(), change, parish.lacking(minimum), @lacking)
  } else {
    change <= 0 and is_part_of(@taken_off(), -change, parish.spare(minimum), @spare)
  }
}

pub spec fn is_part_of(sum: Amount, part: Money, most: Amount, all: Amount) -> Bool {
  if sum == all { part == most } else { is_in_proportion(part, sum, most, all) }
}

// Each change is what's added to a contribution, and is below zero for one that's reduced.
pub data Adjustment { changes: List<Money>, funding: Funding }

// The changes are in the same order as the parishes.
pub fn adjust(minimum: Amount, parishes: [AfterFirstRound], unplaced: Amount) -> Adjustment {
  claim result.changes.size == parishes.size
  claim result.funding.lacking == parishes.sum(each => each.lacking(minimum))
  claim result.funding.spare == parishes.sum(each => each.spare(minimum))
  claim result.funding.unplaced == unplaced
  claim every i, each in parishes { result.funding.gives(each, minimum, result.changes[i]) }

  // Nothing is taken off anyone until what couldn't be placed is all made up.
  claim result.changes.sum() == result.funding.made_up()
  claim result.changes.sum() == min(parishes.sum(each => each.lacking(minimum)), unplaced)
  claim if result.funding.made_up() < unplaced {
    every change in result.changes { change >= 0 }
  }

  // A contribution moves only towards the minimum, and never past it or its cap.
  claim every i, each in parishes {
    min(each.amount, minimum)
      <= each.amount + result.changes[i]
      <= min(max(each.amount, minimum), each.cap)
  }

  claim if every each in parishes { each.amount >= minimum } {
    every change in result.changes { change == 0 }
  }

  // If there's enough to go round, only a cap keeps a parish below the minimum.
  claim if parishes.sum(each => min(minimum, each.cap))
      <= parishes.sum(each => each.amount) + unplaced {
    every i, each in parishes { each.amount + result.changes[i] >= min(minimum, each.cap) }
  }

  lacking: List<Amount> = parishes.map(each => each.lacking(minimum))
  spare: List<Amount> = parishes.map(each => each.spare(minimum))
  funding = Funding { lacking: lacking.sum(), unplaced, spare: spare.sum() }
  prove parishes.sum(each => each.lacking(minimum)) + parishes.sum(each => each.amount)
    == parishes.sum(each => each.spare(minimum)) + parishes.sum(each => min(minimum, each.cap))
  prove lacking.sum() == parishes.sum(each => each.lacking(minimum))
  prove spare.sum() == parishes.sum(each => each.spare(minimum))
  prove if every each in parishes { each.amount >= minimum } { funding.lacking == 0 } by {
    prove every each in lacking { each == 0 }
  }

  added = share_within(funding.added(), lacking)
  taken_off = share_within(funding.taken_off(), spare)
  Adjustment { changes: List.filled_by(parishes.size, i => added[i] - taken_off[i]), funding }
}

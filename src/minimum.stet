// Raises parishes to the minimum contribution, and finds the money for that.
import ./money { Amount, Money }
import ./sharing { is_in_proportion, share_within }

// Where a parish stands after the first round.
pub data Share { amount: Amount, cap: Amount } where amount <= cap

// A cap outranks the minimum, so a parish lacks no more than its cap leaves room for.
pub fn Share.lacking(self, minimum: Amount) -> Amount {
  claim result == max(min(minimum, @cap) - @amount, 0)

  if @amount < minimum { min(minimum, @cap) - @amount } else { 0 }
}

pub fn Share.spare(self, minimum: Amount) -> Amount {
  claim result == max(@amount - minimum, 0)

  if @amount > minimum { @amount - minimum } else { 0 }
}

// The diocese's totals, from which each parish's part follows.
pub data Funding {
  lacking: Amount,   // how far the parishes stand below the minimum, within their caps
  unplaced: Amount,  // what the first round couldn't place
  spare: Amount,     // how far the others stand above it
}

// This is less than what's lacking only if the target is too small to go round.
pub fn Funding.added(self) -> Amount { min(Money(@lacking), @unplaced + @spare) }

// What's added first makes up what couldn't be placed, and the rest is taken off the others.
pub fn Funding.made_up(self) -> Amount { min(@lacking, @unplaced) }

pub fn Funding.taken_off(self) -> Amount { @added() - @made_up() }

// Those below the minimum share what's added, and those above it share what's taken off.
pub spec fn Funding.gives(self, share: Share, minimum: Amount, change: Money) -> Bool {
  if share.amount < minimum {
    is_part_of(@added(), change, share.lacking(minimum), @lacking)
  } else {
    change <= 0 and is_part_of(@taken_off(), -change, share.spare(minimum), @spare)
  }
}

pub spec fn is_part_of(sum: Amount, part: Money, most: Amount, all: Amount) -> Bool {
  if sum == all { part == most } else { is_in_proportion(part, sum, most, all) }
}

// Each change is what's added to a share, and is below zero for one that's reduced.
pub data Adjustment { changes: List<Money>, funding: Funding }

// The changes are in the same order as the shares.
pub fn adjust(minimum: Amount, shares: [Share], unplaced: Amount) -> Adjustment {
  claim result.changes.size == shares.size
  claim result.funding.lacking == shares.sum(each => each.lacking(minimum))
  claim result.funding.spare == shares.sum(each => each.spare(minimum))
  claim result.funding.unplaced == unplaced
  claim every i, each in shares { result.funding.gives(each, minimum, result.changes[i]) }

  // Nothing is taken off anyone until what couldn't be placed is all made up.
  claim result.changes.sum() == result.funding.made_up()
  claim result.changes.sum() == min(shares.sum(each => each.lacking(minimum)), unplaced)
  claim if result.funding.made_up() < unplaced {
    every change in result.changes { change >= 0 }
  }

  // A share moves only towards the minimum, and never past it or its cap.
  claim every i, each in shares {
    min(each.amount, minimum)
      <= each.amount + result.changes[i]
      <= min(max(each.amount, minimum), each.cap)
  }

  claim if every each in shares { each.amount >= minimum } {
    every change in result.changes { change == 0 }
  }

  // If there's enough to go round, only a cap keeps a share below the minimum.
  claim if shares.sum(each => min(minimum, each.cap))
      <= shares.sum(each => each.amount) + unplaced {
    every i, each in shares { each.amount + result.changes[i] >= min(minimum, each.cap) }
  }

  lacking: List<Amount> = shares.map(each => each.lacking(minimum))
  spare: List<Amount> = shares.map(each => each.spare(minimum))
  funding = Funding { lacking: lacking.sum(), unplaced, spare: spare.sum() }
  prove shares.sum(each => each.lacking(minimum)) + shares.sum(each => each.amount)
    == shares.sum(each => each.spare(minimum)) + shares.sum(each => min(minimum, each.cap))
  prove lacking.sum() == shares.sum(each => each.lacking(minimum))
  prove spare.sum() == shares.sum(each => each.spare(minimum))
  prove if every each in shares { each.amount >= minimum } { funding.lacking == 0 } by {
    prove every each in lacking { each == 0 }
  }

  added = share_within(funding.added(), lacking)
  taken_off = share_within(funding.taken_off(), spare)
  Adjustment { changes: List.filled_by(shares.size, i => added[i] - taken_off[i]), funding }
}

// Raises parishes to the minimum contribution, and finds the money for that.
import ./money { Amount, Money }
import ./sharing { share_within }

// Where a parish stands after the first round.
pub data Share { amount: Amount, cap: Amount } where amount <= cap

// A cap outranks the minimum, so a parish lacks no more than its cap leaves room for.
pub fn Share.lacking(self, minimum: Amount) -> Amount {
  if @amount < minimum { min(minimum, @cap) - @amount } else { 0 }
}

pub fn Share.spare(self, minimum: Amount) -> Amount {
  if @amount > minimum { @amount - minimum } else { 0 }
}

// The diocese's totals, from which each parish's part follows.
pub data Funding {
  lacking: Amount,   // how far the parishes stand below the minimum, within their caps
  unplaced: Amount,  // what the first round couldn't place
  spare: Amount,     // how far the others stand above it
}

// This is less than what's lacking only if the target is too small to go round.
pub fn Funding.added(self) -> Amount { min(Money(@lacking), @unplaced + @spare) }

// What's added first makes up what couldn't be placed, and the rest is taken off the others.
pub fn Funding.made_up(self) -> Amount { min(@lacking, @unplaced) }

pub fn Funding.taken_off(self) -> Amount { @added() - @made_up() }

// Each change is what's added to a share, and is below zero for one that's reduced.
pub data Adjustment { changes: List<Money>, funding: Funding }

// The changes are in the same order as the shares.
pub fn adjust(minimum: Amount, shares: [Share], unplaced: Amount) -> Adjustment {
  lacking: List<Amount> = shares.map(each => each.lacking(minimum))
  spare: List<Amount> = shares.map(each => each.spare(minimum))
  funding = Funding { lacking: lacking.sum(), unplaced, spare: spare.sum() }
  added = share_within(funding.added(), lacking)
  taken_off = share_within(funding.taken_off(), spare)
  Adjustment { changes: List.filled_by(shares.size, i => added[i] - taken_off[i]), funding }
}

// Turns the target into a contribution for each parish.
import ./bands { Bands, banded_amount }
import ./caps { Cap, Caps, Payer }
import ./money { Amount, Money, Rate, percent_of, whole }
import ./sharing { Level, Stake, is_in_proportion }

// Each step from a parish's first share to what's due from it.
pub type Contribution {
  pub readonly banded: Amount,
  pub readonly first_share: Money,
  pub readonly cap: Cap,
  pub readonly cut: Money,
  pub readonly relief: Money,
  pub readonly redistributed: Money,
  pub readonly due: Amount,
}
  claim @due == @first_share - @cut - @relief + @redistributed
  claim @cut >= 0 and @relief >= 0 and @redistributed >= 0
  claim @due <= @cap.amount

pub data Allocation {
  contributions: List<Contribution>,
  pool: Money,   // what was left of the target after the caps and relief
  level: Level,  // how the pool was shared among the parishes that it didn't bring to their caps
  shortfall: Money,
}

// The first share is within a cent of its part of the target. What the bands don't charge is free.
pub spec fn Contribution.is_first_share_of(self, target: Amount, all_banded: Money) -> Bool {
  if @banded == 0 {
    @first_share == 0 and @due == 0
  } else {
    is_in_proportion(@first_share, target, @banded, all_banded)
  }
}

// The cap is the most that the policy allows, and the share is cut only as far as that. Relief
// then takes off exactly its percentage, with any part of a cent in the parish's favor.
pub spec fn Contribution.is_capped_and_relieved(self, caps: Caps, payer: Payer) -> Bool {
  capped = min(@first_share, @cap.amount)
  caps.allow(payer, @cap.amount)
    and not caps.allow(payer, @cap.amount + 0.01)
    and @first_share - @cut == capped
    and (capped - @relief).units == capped.units * (whole - payer.relief.units) / whole
}

// Everyone takes what's redistributed at the one rate that `level` gives, to within a cent, and is
// brought to the cap only if that rate would reach it. A level with no weight has filled them all.
pub spec fn Contribution.is_redistributed_at(self, level: Level, payer: Payer) -> Bool {
  if @banded == 0 or payer.relief > 0 {
    @redistributed == 0
  } else if @due < @cap.amount {
    is_in_proportion(@redistributed, level.rest, @banded, level.weight)
  } else {
    level.weight == 0
      or (@redistributed.units - 1) * level.weight.units < level.rest.units * @banded.units
  }
}

// The contribution before any redistribution.
fn Contribution.new(banded: Amount, first_share: Money, caps: Caps, payer: Payer) -> Contribution {
  require first_share >= 0
  claim result.is_capped_and_relieved(caps, payer)

  cap = caps.lowest(payer)
  capped = min(first_share, cap.amount)
  due = percent_of(capped, Rate(100) - payer.relief)
  Contribution {
    banded,
    first_share,
    cap,
    cut: first_share - capped,
    relief: capped - due,
    redistributed: 0,
    due,
  }
}

// A parish that has relief takes no part in the redistribution.
fn Contribution.stake(self, payer: Payer) -> Stake {
  Stake { weight: if payer.relief > 0 { 0 } else { @banded }, room: @cap.amount - @due }
}

fn Contribution.plus(self, share: Money) -> Contribution {
  require 0 <= share <= @cap.amount - @due

  Contribution { ..self, redistributed: @redistributed + share, due: @due + share }
}

// The contributions are in the same order as the payers.
pub fn allocate(target: Amount, bands: Bands, caps: Caps, payers: [Payer]) -> Allocation {
  claim result.contributions.size == payers.size

  // The contributions and the shortfall add up to the target.
  claim result.shortfall >= 0
  claim result.contributions.sum(each => each.due) + result.shortfall == target

  // First shares follow the bands.
  claim every i, each in result.contributions {
    each.banded == banded_amount(bands, payers[i].income)
  }

  claim every each in result.contributions {
    each.is_first_share_of(target, result.contributions.sum(other => other.banded))
  }

  // Caps and relief take off no more and no less than the policy says.
  claim every i, each in result.contributions { each.is_capped_and_relieved(caps, payers[i]) }

  // Redistribution follows the bands too, so nobody is filled to the cap ahead of the others.
  claim result.pool == result.contributions.sum(each => each.redistributed) + result.shortfall
  claim result.level.weight >= 0
  claim every i, each in result.contributions { each.is_redistributed_at(result.level, payers[i]) }

  // No parish exceeds a cap, or is asked for more than its income.
  claim every i, payer in payers { caps.allow(payer, result.contributions[i].due) }
  claim every i, payer in payers { result.contributions[i].due <= payer.income }

  // A parish that has relief pays just what its relief leaves, so redistribution takes none back.
  claim every i, each in result.contributions {
    if payers[i].relief > 0 {
      each.due.units
        == min(each.first_share, each.cap.amount).units * (whole - payers[i].relief.units) / whole
    }
  }

  // There's no shortfall while a parish that the bands charge could be asked for another cent.
  // One that has relief can't be, since the claim above fixes what it pays.
  claim every i, each in result.contributions {
    if result.shortfall > 0 and each.banded > 0 and payers[i].relief == 0 {
      not caps.allow(payers[i], each.due + 0.01)
    }
  }

  banded: List<Amount> = payers.map(payer => banded_amount(bands, payer.income))
  first_shares = sharing.split(target, banded)
  held = List.filled_by(payers.size, i => Contribution(banded[i], first_shares[i], caps, payers[i]))

  pool = target - held.sum(each => each.due)
  shared = sharing.fill(pool, List.filled_by(payers.size, i => held[i].stake(payers[i])))
  contributions = List.filled_by(payers.size, i => held[i].plus(shared.shares[i]))

  Allocation { contributions, pool, level: shared.level, shortfall: shared.left_over }
}

// A parish pays what its relief leaves, rounded down, of what it would pay if nobody had any.
pub proof fn relief_is_worth_what_it_says(
  target: Amount,
  bands: Bands,
  caps: Caps,
  payers: [Payer],
  unrelieved: [Payer],
) {
  require unrelieved == payers.map(payer => Payer { ..payer, relief: 0 })
  claim every i, payer in payers {
    due = allocate(target, bands, caps, payers).contributions[i].due
    in_full = allocate(target, bands, caps, unrelieved).contributions[i].due
    if payer.relief > 0 { due.units == in_full.units * (whole - payer.relief.units) / whole }
  }
}

// Compares any two parishes, with no mention of the level. While one could take more, no other has
// been asked for a larger part of its banded amount, but for an odd cent each.
pub proof fn nobody_takes_more_than_their_part(
  level: Level,
  one: Contribution,
  one_payer: Payer,
  other: Contribution,
  other_payer: Payer,
) {
  require one.is_redistributed_at(level, one_payer)
    and other.is_redistributed_at(level, other_payer)
  require one.banded > 0 and one_payer.relief == 0 and one.due < one.cap.amount
  claim (other.redistributed.units - 1) * one.banded.units
    < (one.redistributed.units + 1) * other.banded.units
}

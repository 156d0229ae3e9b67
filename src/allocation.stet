// Turns the target into a contribution for each parish.
import ./bands { Bands, banded_amount }
import ./caps { Cap, Caps, Payer }
import ./minimum { AfterFirstRound, Funding, adjust }
import ./money { Amount, Money, Percent, Rate, percent_of, whole }
import ./sharing { Level, Stake, is_in_proportion }

// Each step from a parish's first share to the `amount` that it contributes.
pub type Contribution {
  pub readonly banded: Amount,
  pub readonly first_share: Money,
  pub readonly cap: Cap,
  pub readonly cut: Money,
  pub readonly first_round: Money,  // its part of what the caps cut off
  pub readonly for_minimum: Money,  // above zero if it was raised, and below if it was reduced
  pub readonly relief: Money,
  pub readonly second_round: Money,  // its part of the others' relief
  pub readonly amount: Amount,
}
  claim @amount == @first_share - @cut + @first_round + @for_minimum - @relief + @second_round
  claim @cut >= 0 and @first_round >= 0 and @relief >= 0 and @second_round >= 0
  claim @amount <= @cap.amount
  claim 0 <= @first_share - @cut + @first_round <= @cap.amount

pub fn Contribution.after_first_round(self) -> AfterFirstRound {
  AfterFirstRound { amount: @first_share - @cut + @first_round, cap: @cap.amount }
}

// What the parish would pay if nobody had relief.
pub fn Contribution.before_relief(self) -> Money {
  @first_share - @cut + @first_round + @for_minimum
}

// The reports head this "Redistributed".
pub fn Contribution.rounds_and_minimum(self) -> Money {
  @first_round + @for_minimum + @second_round
}

// One round of redistribution.
pub data Round {
  pool: Money,  // what there was to redistribute
  level: Level,  // how the pool was shared among the parishes that it didn't bring to their caps
  left_over: Money,  // what nobody could take
}

pub data Allocation {
  contributions: List<Contribution>,
  first_round: Round,
  funding: Funding,  // of the minimum
  second_round: Round,
  shortfall: Money,
}

// The first share is within a cent of its part of the target. What the bands don't charge is free,
// but for the minimum.
pub spec fn Contribution.is_first_share_of(self, target: Amount, all_banded: Money) -> Bool {
  if @banded == 0 {
    @first_share == 0 and @amount == @for_minimum - @relief
  } else {
    is_in_proportion(@first_share, target, @banded, all_banded)
  }
}

// The cap is the most that the policy allows, and the share is cut only as far as that.
pub spec fn Contribution.is_capped(self, caps: Caps, payer: Payer) -> Bool {
  caps.allow(payer, @cap.amount)
    and not caps.allow(payer, @cap.amount + 0.01)
    and @first_share - @cut == min(@first_share, @cap.amount)
}

// The minimum moves a contribution only towards it, and never past it. So paying for one parish's
// minimum never takes another below it.
pub spec fn Contribution.is_moved_towards(self, minimum: Amount) -> Bool {
  @after_first_round().amount <= @before_relief() <= minimum
    or minimum <= @before_relief() <= @after_first_round().amount
}

// Relief takes off exactly its percentage, with any part of a cent in the parish's favor.
pub spec fn Contribution.is_relieved(self, payer: Payer) -> Bool {
  (@before_relief() - @relief).units
    == @before_relief().units * (whole - payer.relief.units) / whole
}

// Every parish takes its part in the first round, and those without relief do in the second.
pub spec fn Contribution.is_redistributed_at(
  self,
  first: Level,
  second: Level,
  payer: Payer,
) -> Bool {
  is_part_at(first, @first_round, @banded, @cap.amount - (@first_share - @cut))
    and if payer.relief > 0 {
      @second_round == 0
    } else {
      is_part_at(second, @second_round, @banded, @cap.amount - @before_relief())
    }
}

// A part is taken at the one rate that `level` gives, to within a cent, and fills the room below
// the cap only if that rate would. A level with no weight has filled them all.
pub spec fn is_part_at(level: Level, part: Money, banded: Amount, room: Money) -> Bool {
  if banded == 0 {
    part == 0
  } else if part < room {
    is_in_proportion(part, level.rest, banded, level.weight)
  } else {
    part == room
      and (level.weight == 0
        or (part.units - 1) * level.weight.units < level.rest.units * banded.units)
  }
}

// The contribution before any redistribution or relief.
fn Contribution.new(banded: Amount, first_share: Money, cap: Cap) -> Contribution {
  require first_share >= 0

  amount = min(first_share, cap.amount)
  Contribution {
    banded,
    first_share,
    cap,
    cut: first_share - amount,
    first_round: 0,
    for_minimum: 0,
    relief: 0,
    second_round: 0,
    amount,
  }
}

fn Contribution.room(self) -> Amount { @cap.amount - @amount }

fn Contribution.plus_first_round(self, part: Money) -> Contribution {
  require @amount == @after_first_round().amount and 0 <= part <= @room()

  Contribution { ..self, first_round: @first_round + part, amount: @amount + part }
}

fn Contribution.plus_minimum(self, change: Money) -> Contribution {
  require -Money(@amount) <= change <= @room()

  Contribution { ..self, for_minimum: @for_minimum + change, amount: @amount + change }
}

fn Contribution.less_relief(self, percent: Percent) -> Contribution {
  amount = percent_of(@amount, Rate(100) - percent)
  Contribution { ..self, relief: @relief + @amount - amount, amount }
}

fn Contribution.plus_second_round(self, part: Money) -> Contribution {
  require 0 <= part <= @room()

  Contribution { ..self, second_round: @second_round + part, amount: @amount + part }
}

// Everything up to the end of the first round. It isn't told who has relief.
fn share_target(target: Amount, banded: [Amount], caps: [Cap]) -> (List<Contribution>, Round) {
  require caps.size == banded.size
  claim result.0.map(each => each.banded) == banded
  claim result.0.sum(each => each.amount) + result.1.left_over == target
  claim result.0.sum(each => each.first_round) + result.1.left_over == result.1.pool
  claim every each in result.0 {
    each.for_minimum == 0 and each.relief == 0 and each.second_round == 0
  }

  claim every each in result.0 {
    if result.1.left_over > 0 and each.banded > 0 { each.amount == each.cap.amount }
  }

  claim result.0.size == banded.size and result.1.level.weight >= 0 and result.1.left_over >= 0
  claim every i, each in result.0 {
    each.banded == banded[i]
      and each.cap == caps[i]
      and each.is_first_share_of(target, banded.sum())
      and each.first_share - each.cut == min(each.first_share, each.cap.amount)
      and is_part_at(
        result.1.level,
        each.first_round,
        each.banded,
        each.cap.amount - (each.first_share - each.cut),
      )
  }

  first_shares = sharing.split(target, banded)
  capped = List.filled_by(banded.size, i => Contribution(banded[i], first_shares[i], caps[i]))

  pool = target - capped.sum(each => each.amount)
  shared = sharing.fill(pool, capped.map(each => Stake { weight: each.banded, room: each.room() }))
  contributions = List.filled_by(banded.size, i => capped[i].plus_first_round(shared.shares[i]))
  (contributions, Round { pool, level: shared.level, left_over: shared.left_over })
}

// The contributions before relief. It isn't told who has any either.
fn meet_minimum(
  minimum: Amount,
  placed: [Contribution],
  unplaced: Amount,
) -> (List<Contribution>, Funding) {
  require every each in placed {
    each.for_minimum == 0 and each.relief == 0 and each.second_round == 0
  }

  claim result.0.size == placed.size
  claim every i, each in result.0 {
    each.has_first_round_of(placed[i])
      and each.relief == 0
      and each.second_round == 0
      and each.is_moved_towards(minimum)
  }

  claim result.0.sum(each => each.for_minimum) == result.1.made_up() <= unplaced
  claim result.0.sum(each => each.amount) == placed.sum(each => each.amount) + result.1.made_up()
  claim if result.1.made_up() < unplaced {
    every each in result.0 { each.for_minimum >= 0 }
  }

  claim if every each in placed { each.amount >= minimum } {
    every each in result.0 { each.for_minimum == 0 }
  }

  claim if placed.sum(each => min(minimum, each.cap.amount))
      <= placed.sum(each => each.amount) + unplaced {
    every each in result.0 { each.amount >= min(minimum, each.cap.amount) }
  }

  claim if adjust(
    minimum,
    placed.map(each => each.after_first_round()),
    unplaced,
  ) returns adjusted {
    result.0.map(each => each.for_minimum) == adjusted.changes and result.1 == adjusted.funding
  }

  parishes = placed.map(each => each.after_first_round())
  prove parishes.sum(each => each.amount) == placed.sum(each => each.amount)
  adjusted = adjust(minimum, parishes, unplaced)
  in_full = List.filled_by(placed.size, i => placed[i].plus_minimum(adjusted.changes[i]))
  prove in_full.sum(each => each.for_minimum) == adjusted.changes.sum()
  (in_full, adjusted.funding)
}

spec fn Contribution.has_first_round_of(self, other: Contribution) -> Bool {
  @banded == other.banded
    and @first_share == other.first_share
    and @cap == other.cap
    and @cut == other.cut
    and @first_round == other.first_round
}

// Takes relief off, and shares it out in the second round.
fn grant_relief(in_full: [Contribution], payers: [Payer]) -> (List<Contribution>, Round) {
  require in_full.size == payers.size
  require every each in in_full { each.relief == 0 and each.second_round == 0 }
  claim result.0.size == in_full.size and result.1.level.weight >= 0 and result.1.left_over >= 0
  claim result.0.sum(each => each.amount) + result.1.left_over == in_full.sum(each => each.amount)
  claim result.1.pool == result.0.sum(each => each.relief)
  claim result.1.pool == result.0.sum(each => each.second_round) + result.1.left_over
  claim if every payer in payers { payer.relief == 0 } {
    every each in result.0 { each.amount == each.before_relief() }
  }

  claim every i, each in result.0 {
    each.has_first_round_of(in_full[i])
      and each.for_minimum == in_full[i].for_minimum
      and each.is_relieved(payers[i])
  }

  claim every i, each in result.0 {
    if payers[i].relief > 0 {
      each.second_round == 0
    } else {
      each.relief == 0
        and is_part_at(
          result.1.level,
          each.second_round,
          each.banded,
          each.cap.amount - each.before_relief(),
        )
        and if result.1.left_over > 0 and each.banded > 0 { each.amount == each.cap.amount }
    }
  }

  relieved = List.filled_by(payers.size, i => in_full[i].less_relief(payers[i].relief))

  pool = relieved.sum(each => each.relief)
  prove if every payer in payers { payer.relief == 0 } { pool == 0 }

  stakes = List.filled_by(payers.size, i => Stake {
    weight: if payers[i].relief > 0 { 0 } else { in_full[i].banded },
    room: relieved[i].room(),
  })

  shared = sharing.fill(pool, stakes)
  contributions = List.filled_by(payers.size, i => relieved[i].plus_second_round(shared.shares[i]))
  prove contributions.sum(each => each.second_round) == shared.shares.sum()
  (contributions, Round { pool, level: shared.level, left_over: shared.left_over })
}

// The contributions are in the same order as the payers.
pub fn allocate(
  target: Amount,
  bands: Bands,
  caps: Caps,
  payers: [Payer],
  minimum: Amount = 0,
) -> Allocation {
  claim result.contributions.size == payers.size

  // The contributions and the shortfall add up to the target.
  claim result.shortfall >= 0
  claim result.contributions.sum(each => each.amount) + result.shortfall == target

  // First shares follow the bands.
  claim every i, each in result.contributions {
    each.banded == banded_amount(bands, payers[i].income)
  }

  claim every each in result.contributions {
    each.is_first_share_of(target, result.contributions.sum(other => other.banded))
  }

  // Caps and relief take off no more and no less than the policy says.
  claim every i, each in result.contributions { each.is_capped(caps, payers[i]) }
  claim every i, each in result.contributions { each.is_relieved(payers[i]) }

  // The second round shares all of the relief. What neither round can place is the shortfall, less
  // what the minimum makes up.
  claim result.second_round.pool == result.contributions.sum(each => each.relief)
  claim result.first_round.pool
    == result.contributions.sum(each => each.first_round) + result.first_round.left_over
  claim result.second_round.pool
    == result.contributions.sum(each => each.second_round) + result.second_round.left_over
  claim result.funding.made_up() == result.contributions.sum(each => each.for_minimum)
  claim result.shortfall
    == result.first_round.left_over - result.funding.made_up() + result.second_round.left_over

  // Redistribution follows the bands too, so nobody is filled to the cap ahead of the others.
  claim result.first_round.level.weight >= 0 and result.second_round.level.weight >= 0
  claim every i, each in result.contributions {
    each.is_redistributed_at(result.first_round.level, result.second_round.level, payers[i])
  }

  // The minimum is applied to what the first round gave, and does nothing if nobody is below it.
  claim if adjust(
    minimum,
    result.contributions.map(each => each.after_first_round()),
    result.first_round.left_over,
  ) returns adjusted {
    result.contributions.map(each => each.for_minimum) == adjusted.changes
      and result.funding == adjusted.funding
  }

  claim every each in result.contributions { each.is_moved_towards(minimum) }
  claim if every each in result.contributions { each.after_first_round().amount >= minimum } {
    every each in result.contributions { each.for_minimum == 0 }
  }

  // If the target is large enough, only a cap or relief keeps a parish below the minimum.
  claim if result.contributions.sum(each => min(minimum, each.cap.amount)) <= target {
    every each in result.contributions { each.before_relief() >= min(minimum, each.cap.amount) }
  }

  // No parish exceeds a cap, or contributes more than its income.
  claim every i, payer in payers { caps.allow(payer, result.contributions[i].amount) }
  claim every i, payer in payers { result.contributions[i].amount <= payer.income }

  // What a parish owes before relief doesn't depend on who has any, and it pays that if nobody has.
  spec amounts = payers.map(payer => banded_amount(bands, payer.income))
  spec limits = payers.map(payer => caps.lowest(payer))
  claim share_target(target, amounts, limits) returns _
  claim if share_target(target, amounts, limits) returns (shared, round) {
    meet_minimum(minimum, shared, round.left_over) returns _
  }

  claim if share_target(target, amounts, limits) returns (shared, round)
      and meet_minimum(minimum, shared, round.left_over) returns (unrelieved, _) {
    every i, each in result.contributions { each.before_relief() == unrelieved[i].amount }
  }

  claim if every payer in payers { payer.relief == 0 } {
    every each in result.contributions { each.amount == each.before_relief() }
  }

  // A parish that has relief pays just what its relief leaves, so redistribution takes none back.
  claim every i, each in result.contributions {
    if payers[i].relief > 0 {
      each.amount.units == each.before_relief().units * (whole - payers[i].relief.units) / whole
    }
  }

  // There's no shortfall while a parish that the bands charge could contribute another cent.
  // One that has relief can't, since the claim above fixes what it pays.
  claim every i, each in result.contributions {
    if result.shortfall > 0 and each.banded > 0 and payers[i].relief == 0 {
      not caps.allow(payers[i], each.amount + 0.01)
    }
  }

  banded: List<Amount> = payers.map(payer => banded_amount(bands, payer.income))
  (placed, first_round) = share_target(target, banded, payers.map(payer => caps.lowest(payer)))
  (in_full, funding) = meet_minimum(minimum, placed, first_round.left_over)
  (contributions, second_round) = grant_relief(in_full, payers)
  prove every i, each in contributions {
    each.after_first_round() == placed[i].after_first_round()
      and each.for_minimum == in_full[i].for_minimum
      and each.banded == banded[i]
      and each.cap == placed[i].cap
  }

  prove contributions.map(each => each.after_first_round())
    == placed.map(each => each.after_first_round())
  prove contributions.map(each => each.for_minimum) == in_full.map(each => each.for_minimum)
  prove contributions.sum(each => each.banded) == banded.sum()
  prove contributions.sum(each => min(minimum, each.cap.amount))
    == placed.sum(each => min(minimum, each.cap.amount))
  prove contributions.sum(each => each.first_round) == placed.sum(each => each.first_round)
  prove contributions.sum(each => each.for_minimum) == in_full.sum(each => each.for_minimum)
  Allocation {
    contributions,
    first_round,
    funding,
    second_round,
    shortfall: first_round.left_over - funding.made_up() + second_round.left_over,
  }
}

// A parish pays what its relief leaves, rounded down, of what it would pay if nobody had any.
pub proof fn relief_is_worth_what_it_says(
  target: Amount,
  bands: Bands,
  caps: Caps,
  payers: [Payer],
  unrelieved: [Payer],
  minimum: Amount,
) {
  require unrelieved == payers.map(payer => Payer { ..payer, relief: 0 })
  claim if allocate(target, bands, caps, payers, minimum) returns granted
      and allocate(target, bands, caps, unrelieved, minimum) returns in_full {
    every i, payer in payers {
      if payer.relief > 0 {
        granted.contributions[i].amount.units
          == in_full.contributions[i].amount.units * (whole - payer.relief.units) / whole
      }
    }
  }

  prove unrelieved.map(payer => banded_amount(bands, payer.income))
    == payers.map(payer => banded_amount(bands, payer.income))
  prove unrelieved.map(payer => caps.lowest(payer)) == payers.map(payer => caps.lowest(payer))
  prove if allocate(target, bands, caps, payers, minimum) returns granted
      and allocate(target, bands, caps, unrelieved, minimum) returns in_full {
    every i, each in granted.contributions {
      each.before_relief() == in_full.contributions[i].before_relief()
        and each.before_relief() == in_full.contributions[i].amount
    }
  }
}

// Compares any two parishes, with no mention of the levels. While one could take more in a round,
// no other has taken a larger part of its banded amount, but for an odd cent each.
pub proof fn nobody_takes_more_than_their_part(
  first: Level,
  second: Level,
  one: Contribution,
  one_payer: Payer,
  other: Contribution,
  other_payer: Payer,
) {
  require one.is_redistributed_at(first, second, one_payer)
    and other.is_redistributed_at(first, second, other_payer)
  require one.banded > 0 and one.is_relieved(one_payer)
  claim if one.first_share - one.cut + one.first_round < one.cap.amount {
    (other.first_round.units - 1) * one.banded.units
      < (one.first_round.units + 1) * other.banded.units
  }

  claim if one_payer.relief == 0 and one.amount < one.cap.amount {
    (other.second_round.units - 1) * one.banded.units
      < (one.second_round.units + 1) * other.banded.units
  }
}

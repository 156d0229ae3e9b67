// Shares a sum in proportion to weights, where nobody can take more than they have room for.
import ./money { Amount, Money }

pub data Stake { weight: Amount, room: Amount }

// Those who aren't full share `rest` between them, and their weights add up to `weight`.
pub data Level { rest: Money, weight: Money }

pub data Sharing { shares: List<Money>, left_over: Money, level: Level }

// Whether `share` is less than a cent away from `sum * weight / all_weights`.
pub spec fn is_in_proportion(share: Money, sum: Money, weight: Money, all_weights: Money) -> Bool {
  exact = sum.units * weight.units
  (share.units - 1) * all_weights.units < exact < (share.units + 1) * all_weights.units
}

// Whether the stake's exact share is more than it has room for.
fn overflows(stake: Stake, level: Level) -> Bool {
  i128(level.rest.units) * stake.weight.units > i128(stake.room.units) * level.weight.units
}

// Odd cents go to the largest remainders, and to the earlier of two that tie. If there's no weight
// at all, nothing is shared.
pub fn split(sum: Amount, weights: [Amount]) -> List<Money> {
  claim result.size == weights.size
  claim result.sum() == if weights.sum() > 0 { sum } else { 0 }
  claim every i, share in result {
    share >= 0
      and if weights[i] == 0 {
        share == 0
      } else {
        is_in_proportion(share, sum, weights[i], weights.sum())
      }
  }

  Money(sum).split_by_weights(weights.map(weight => weight.units))
    else List.filled(weights.size, Money(0))
}

// First finds who will be full, in exact arithmetic, and then splits the rest among the others. So
// each share is rounded once, however many times the excess is passed on.
pub fn fill(sum: Amount, stakes: [Stake]) -> Sharing {
  claim result.shares.size == stakes.size
  claim result.left_over >= 0 and result.shares.sum() + result.left_over == sum
  claim every i, stake in stakes { 0 <= result.shares[i] <= stake.room }
  claim every i, stake in stakes {
    if stake.weight == 0 { result.shares[i] == 0 }
  }

  claim every i, stake in stakes {
    if stake.weight > 0 and result.shares[i] < stake.room {
      result.left_over == 0
        and is_in_proportion(result.shares[i], result.level.rest, stake.weight, result.level.weight)
    }
  }

  // Nobody is filled unless their exact share would have filled them.
  claim result.level.weight >= 0
  claim every i, stake in stakes {
    if result.level.weight > 0 {
      (result.shares[i].units - 1) * result.level.weight.units
        < result.level.rest.units * stake.weight.units
    }
  }

  // A stake that's full has its room in `filled`, and no weight in `weights`.
  var weights: List<Amount> = stakes.map(stake => stake.weight)
  var filled = List.filled(stakes.size, Money(0))
  var level = Level { rest: sum, weight: weights.sum() }
  while next_full(stakes, weights, level) is some(full) {
    invariant 0 <= level.rest <= sum and level.rest + filled.sum() == sum
    invariant level.weight == weights.sum()
    invariant every i, stake in stakes {
      (weights[i] == stake.weight and filled[i] == 0)
        or (weights[i] == 0
          and stake.weight > 0
          and filled[i] == stake.room
          and overflows(stake, level))
    }

    raised = Level { rest: level.rest - stakes[full].room, weight: level.weight - weights[full] }
    prove every stake in stakes {
      if overflows(stake, level) { overflows(stake, raised) }
    } by {
      stays_full(stake, stakes[full], level, raised)
    }

    level = raised
    filled[full] = stakes[full].room
    weights[full] = 0
  }

  parts = split(level.rest, weights)
  shares = List.filled_by(stakes.size, i => filled[i] + parts[i])
  Sharing { shares, left_over: level.rest - parts.sum(), level }
}

fn next_full(stakes: [Stake], weights: [Amount], level: Level) -> Size? {
  for i, stake in stakes {
    if weights[i] > 0 and overflows(stake, level) { return i }
  }

  none
}

// Filling one stake leaves more for each of the others, so one that overflowed still does.
proof fn stays_full(stake: Stake, full: Stake, level: Level, raised: Level) {
  require 0 < full.weight <= level.weight and overflows(full, level)
  require raised.rest == level.rest - full.room and raised.weight == level.weight - full.weight
  claim if overflows(stake, level) { overflows(stake, raised) }
}

// A sum that's no more than the limits together, shared in proportion to them, exceeds none.
pub fn share_within(sum: Amount, limits: [Amount]) -> List<Money> {
  require sum <= limits.sum()
  claim result.size == limits.size and result.sum() == sum
  claim every i, part in result { 0 <= part <= limits[i] }
  claim every i, part in result {
    if sum == limits.sum() {
      part == limits[i]
    } else {
      is_in_proportion(part, sum, limits[i], limits.sum())
    }
  }

  split(sum, limits)
}

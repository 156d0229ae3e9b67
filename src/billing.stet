// Gives each parish its bill, by settling up or from the bills that were issued.
import ./allocation { Contribution }
import ./caps { Caps }
import ./money { Amount, Money, SignedAmount, TooLarge }
import ./register { ParishId }
import ./settlement { Position, Sides, settle }
import ./standings { Standing }

pub data Assessed { standing: Standing, contribution: Contribution, bill: Amount }

// A balance is above zero if the parish owes it.
pub fn Assessed.brought_forward(self) -> Money { @standing.last_year.carried_forward }

pub fn Assessed.carried_forward(self) -> Money { @brought_forward() + @contribution.amount - @bill }

pub fn Assessed.position(self) -> Position { position(@standing, @contribution) }

fn position(standing: Standing, contribution: Contribution) -> Position {
  Position {
    balance: standing.last_year.carried_forward,
    contribution: contribution.amount,
    cap: contribution.cap.amount,
    has_relief: standing.payer().relief > 0,
  }
}

// The bill is within every cap, and the balance has moved only towards zero, and not past it.
// A parish with relief is billed no more than its contribution.
pub spec fn Assessed.is_billed_fairly(self, caps: Caps) -> Bool {
  caps.allow(@standing.payer(), @bill)
    and (0 <= @carried_forward() <= @brought_forward()
      or @brought_forward() <= @carried_forward() <= 0)
    and if @standing.hardship is some(granted) and granted.percent > 0 {
      @bill <= @contribution.amount
    }
}

// Where the bills come from.
pub type Billing =
  | no_balances  // each is just the contribution
  | settled(Sides)
  | issued  // the year is being revised, and the bills stand

// The bills that have gone out, one for each parish that's assessed.
pub type Issued = Map<ParishId, Amount>

// The parishes are in the same order as the standings and the contributions.
pub fn with_bills(
  standings: [Standing],
  contributions: [Contribution],
  issued: Issued?,
) -> (List<Assessed>, Billing) {
  require contributions.size == standings.size
  claim identical(result.0.map(each => each.standing), standings)
  claim result.0.map(each => each.contribution) == contributions
  claim if issued is none {
    result.0.sum(each => each.bill) == contributions.sum(each => each.amount)
  }

  claim if issued is none {
    every each in result.0 { each.position().allows(each.bill) }
  }

  claim if issued is none {
    if settle(result.0.map(each => each.position())) returns settled {
      result.0.map(each => each.bill) == settled.bills
    }
  }

  claim if issued is some(sent) {
    every each in result.0 { sent.get(each.standing.family.head.id) == each.bill }
  }

  // The reports leave out the bills only if each is just the contribution.
  claim if result.1 is :no_balances {
    every each in result.0 {
      each.brought_forward() == 0 and each.bill == each.contribution.amount
    }
  }

  positions = List.filled_by(standings.size, i => position(standings[i], contributions[i]))
  (bills, billing) = find_bills(standings, positions, issued)
  parishes = List.filled_by(standings.size, i => Assessed {
    standing: standings[i],
    contribution: contributions[i],
    bill: bills[i],
  })

  prove parishes.sum(each => each.bill) == bills.sum()
  prove parishes.map(each => each.position()) == positions
  prove positions.sum(each => each.contribution) == contributions.sum(each => each.amount)
  (parishes, billing)
}

fn find_bills(
  standings: [Standing],
  positions: [Position],
  issued: Issued?,
) -> (List<Amount>, Billing) {
  if issued is some(bills) {
    return (
      standings.map(each => bills.get(each.family.head.id) else panic("each parish has a bill")),
      :issued,
    )
  }

  settled = settle(positions)
  has_balances = positions.any(each => each.balance != 0)
  (settled.bills, if has_balances { :settled(settled.sides) } else { :no_balances })
}

// Each balance has to be one that next year can read. The balances and bills have no limit in
// total, but the council's comparison has to be able to add them up.
pub fn check_balances(parishes: [Assessed]) {
  var gross: i128 = 0
  for each in parishes {
    carried = SignedAmount.of(each.carried_forward()) else fail TooLarge {}
    gross += each.brought_forward().units.abs() + each.bill.units + carried.units.abs()
  }

  _ = Int.of(gross) else fail TooLarge {}
}

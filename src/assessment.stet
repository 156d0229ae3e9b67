// The whole calculation, from what the diocese has on file to each parish's contribution and bill.
import ./allocation { Round, allocate }
import ./bands { banded_amount }
import ./billing { Assessed, Billing, Issued, check_balances, with_bills }
import ./minimum { Funding }
import ./money { Money }
import ./policy { Policy }
import ./settlement { settle }
import ./standings { Diocese }

// Every report is written from one of these.
pub type Assessment {
  pub readonly policy: Policy,
  pub readonly parishes: List<Assessed>,
  pub readonly first_round: Round,
  pub readonly funding: Funding,  // of the minimum
  pub readonly second_round: Round,
  pub readonly shortfall: Money,
  pub readonly billing: Billing,
}
  claim @shortfall >= 0
    and @parishes.sum(each => each.contribution.amount) + @shortfall == @policy.target
  claim @first_round.pool + @second_round.pool
    == @parishes.sum(each => each.contribution.first_round)
      + @parishes.sum(each => each.contribution.for_minimum)
      + @parishes.sum(each => each.contribution.second_round)
      + @shortfall
  claim @second_round.pool == @parishes.sum(each => each.contribution.relief)

// With `issued`, the year is being revised.
pub fn assess(diocese: Diocese, issued: Issued? = none) -> Assessment {
  // Each open parish is assessed exactly once, on what's on file for it.
  claim if succeeds {
    result.parishes.map(each => each.standing.family.head) == diocese.open_parishes()
  }

  claim if succeeds {
    every each in result.parishes { diocese.gives(each.standing) }
  }

  // Each return that any parish owes is counted once, for the parish that it's now part of.
  claim if succeeds {
    every each in result.parishes { diocese.counts_once(each.standing) }
  }

  claim if succeeds { identical(result.policy, diocese.policy) }
  claim if succeeds {
    every each in result.parishes {
      diocese.policy.caps.allow(each.standing.payer(), each.contribution.amount)
    }
  }

  // Each contribution is worked out from that parish's own standing, by the policy's rules.
  claim if succeeds {
    every each in result.parishes {
      payer = each.standing.payer()
      each.contribution.banded == banded_amount(diocese.policy.bands, payer.income)
        and each.contribution.is_capped(diocese.policy.caps, payer)
        and each.contribution.is_moved_towards(diocese.policy.minimum)
        and each.contribution.is_relieved(payer)
        and each.contribution.is_redistributed_at(
          result.first_round.level, result.second_round.level, payer,
        )
    }
  }

  claim if succeeds {
    every each in result.parishes {
      each.contribution.is_first_share_of(
        diocese.policy.target,
        result.parishes.sum(other => other.contribution.banded),
      )
    }
  }

  // The contributions are the allocation's to the cent, so what's proved of relief and the minimum
  // holds here too.
  claim if succeeds {
    if allocate(
      diocese.policy.target,
      diocese.policy.bands,
      diocese.policy.caps,
      result.parishes.map(each => each.standing.payer()),
      diocese.policy.minimum,
    ) returns allocated {
      result.parishes.map(each => each.contribution) == allocated.contributions
        and result.funding == allocated.funding
    }
  }

  // There's a shortfall only if each charged parish is at its cap, or pays what its relief leaves.
  claim if succeeds and result.shortfall > 0 {
    every each in result.parishes {
      each.contribution.banded == 0
        or each.standing.payer().relief > 0
        or each.contribution.amount == each.contribution.cap.amount
    }
  }

  // Settling up leaves the diocese with the same sum, and is fair to each parish.
  claim if succeeds and issued is none {
    result.parishes.sum(each => each.bill) + result.shortfall == diocese.policy.target
  }

  claim if succeeds and issued is none {
    every each in result.parishes { each.is_billed_fairly(diocese.policy.caps) }
  }

  // The bills are the settlement's to the cent, so all that can be settled is.
  claim if succeeds and issued is none {
    if settle(result.parishes.map(each => each.position())) returns settled {
      result.parishes.map(each => each.bill) == settled.bills
    }
  }

  claim if succeeds and issued is some(sent) {
    every each in result.parishes { sent.get(each.standing.family.head.id) == each.bill }
  }

  // Nothing but the bills depends on what was issued.
  claim if succeeds {
    diocese.standings() returns found
      and identical(result.parishes.map(each => each.standing), found)
  }

  policy = diocese.policy
  standings = diocese.standings()
  allocation = allocate(
    policy.target,
    policy.bands,
    policy.caps,
    standings.map(standing => standing.payer()),
    policy.minimum,
  )
  (parishes, billing) = with_bills(standings, allocation.contributions, issued)
  prove parishes.map(each => each.standing.payer()) == standings.map(standing => standing.payer())
  prove parishes.sum(each => each.contribution.amount)
    == allocation.contributions.sum(each => each.amount)
  prove parishes.sum(each => each.contribution.first_round)
    == allocation.contributions.sum(each => each.first_round)
  prove parishes.sum(each => each.contribution.for_minimum)
    == allocation.contributions.sum(each => each.for_minimum)
  prove parishes.sum(each => each.contribution.second_round)
    == allocation.contributions.sum(each => each.second_round)
  prove parishes.sum(each => each.contribution.relief)
    == allocation.contributions.sum(each => each.relief)
  prove parishes.sum(each => each.contribution.banded)
    == allocation.contributions.sum(each => each.banded)
  check_balances(parishes)

  Assessment {
    policy,
    parishes,
    first_round: allocation.first_round,
    funding: allocation.funding,
    second_round: allocation.second_round,
    shortfall: allocation.shortfall,
    billing,
  }
}

// Whatever bills were issued, the contributions and the shortfall are those of the folder. If the
// bills came from this same folder, no other figure changes either.
pub proof fn revising_changes_only_bills(diocese: Diocese, issued: Issued) {
  claim if assess(diocese) returns first and assess(diocese, issued) returns revised {
    revised.shortfall == first.shortfall
      and revised.parishes.size == first.parishes.size
      and every i, each in first.parishes {
        revised.parishes[i].standing == each.standing
          and revised.parishes[i].contribution == each.contribution
          and if issued.get(each.standing.family.head.id) == each.bill {
            revised.parishes[i] == each
          }
      }
  }
}

// The whole calculation, from what the diocese has on file to each parish's contribution and bill.
part assessment_rules, proofs/assessment

import ./allocation { Contribution, Round, allocate }
import ./bands { banded_amount }
import ./billing { Assessed, Billing, Issued, check_balances, with_bills }
import ./minimum { Funding }
import ./money { Money }
import ./policy { Policy }
import ./settlement { settle }
import ./standings { Diocese, Standing }

// Every report is written from one of these.
pub type Assessment {
  pub readonly policy: Policy,
  pub readonly parishes: List<Assessed>,
  pub readonly first_round: Round,
  pub readonly funding: Funding,  // of the minimum
  pub readonly second_round: Round,
  pub readonly shortfall: Money,
  pub readonly billing: Billing,
}
  claim @shortfall >= 0
    and @parishes.sum(each => each.contribution.amount) + @shortfall == @policy.target
  claim @first_round.pool + @second_round.pool
    == @parishes.sum(each => each.contribution.first_round)
      + @parishes.sum(each => each.contribution.for_minimum)
      + @parishes.sum(each => each.contribution.second_round)
      + @shortfall
  claim @second_round.pool == @parishes.sum(each => each.contribution.relief)

// With `issued`, the year is being revised. assessment_rules.stet spells out the claims.
pub fn assess(diocese: Diocese, issued: Issued? = none) -> Assessment {
  claim if succeeds { identical(result.policy, diocese.policy) }
  claim if succeeds { result.covers(diocese) }
  claim if succeeds { result.has_standings_of(diocese) }
  claim if succeeds { result.follows_policy() }
  claim if succeeds { result.is_as_allocated() }
  claim if succeeds { result.is_within_caps() }
  claim if succeeds { result.has_no_needless_shortfall() }
  claim if succeeds and issued is none { result.is_billed_fairly() }
  claim if succeeds and issued is none { result.is_as_settled() }
  claim if succeeds and issued is some(sent) { result.has_bills(sent) }

  policy = diocese.policy
  standings = diocese.standings()
  allocation = allocate(
    policy.target,
    policy.bands,
    policy.caps,
    standings.map(standing => standing.payer()),
    policy.minimum,
  )
  (parishes, billing) = with_bills(standings, allocation.contributions, issued)
  check_balances(parishes)

  proof billing_keeps_the_rest(parishes, standings, allocation.contributions)
  Assessment {
    policy,
    parishes,
    first_round: allocation.first_round,
    funding: allocation.funding,
    second_round: allocation.second_round,
    shortfall: allocation.shortfall,
    billing,
  }
}

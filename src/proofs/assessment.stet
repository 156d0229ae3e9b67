// Proves that bills, whether settled or issued, change nothing else in an assessment.
part of assessment

// The parishes have the payers and the totals that the allocation's claims are about.
proof fn billing_keeps_the_rest(
  parishes: [Assessed],
  standings: [Standing],
  contributions: [Contribution],
) {
  require identical(parishes.map(each => each.standing), standings)
  require parishes.map(each => each.contribution) == contributions
  claim parishes.map(each => each.standing.payer()) == standings.map(standing => standing.payer())
  claim parishes.sum(each => each.contribution.banded) == contributions.sum(each => each.banded)
  claim parishes.sum(each => each.contribution.first_round)
    == contributions.sum(each => each.first_round)
  claim parishes.sum(each => each.contribution.for_minimum)
    == contributions.sum(each => each.for_minimum)
  claim parishes.sum(each => each.contribution.relief) == contributions.sum(each => each.relief)
  claim parishes.sum(each => each.contribution.second_round)
    == contributions.sum(each => each.second_round)
  claim parishes.sum(each => each.contribution.amount) == contributions.sum(each => each.amount)
}

// Whatever bills were issued, the contributions and the shortfall are those of the folder. If the
// bills came from this same folder, no other figure changes either.
pub proof fn revising_changes_only_bills(diocese: Diocese, issued: Issued) {
  claim if assess(diocese) returns first and assess(diocese, issued) returns revised {
    revised.shortfall == first.shortfall
      and revised.parishes.size == first.parishes.size
      and every i, each in first.parishes {
        revised.parishes[i].standing == each.standing
          and revised.parishes[i].contribution == each.contribution
          and if issued.get(each.standing.family.head.id) == each.bill {
            revised.parishes[i] == each
          }
      }
  }

  // Both have the same payers, and so the same allocation.
  prove if assess(diocese) returns first and assess(diocese, issued) returns revised {
    revised.parishes.map(each => each.standing.payer())
        == first.parishes.map(each => each.standing.payer())
      and revised.parishes.map(each => each.contribution)
        == first.parishes.map(each => each.contribution)
  }
}

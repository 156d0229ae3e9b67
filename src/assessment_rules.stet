// What an assessment has to be. Only claims use these, so keep them apart from the code.
part of assessment

// Each open parish is assessed exactly once, on what's on file for it. Each return that any parish
// owes is counted once, for the parish that it's now part of.
pub spec fn Assessment.covers(self, diocese: Diocese) -> Bool {
  @parishes.map(each => each.standing.family.head) == diocese.open_parishes()
    and every each in @parishes {
      diocese.gives(each.standing) and diocese.counts_once(each.standing)
    }
}

// The standings come from the folder alone, so nothing but the bills depends on what was issued.
pub spec fn Assessment.has_standings_of(self, diocese: Diocese) -> Bool {
  diocese.standings() returns found and identical(@parishes.map(each => each.standing), found)
}

pub spec fn Assessment.is_within_caps(self) -> Bool {
  every each in @parishes {
    @policy.caps.allow(each.standing.payer(), each.contribution.amount)
  }
}

// There's a shortfall only if each charged parish is at its cap, or pays what its relief leaves.
pub spec fn Assessment.has_no_needless_shortfall(self) -> Bool {
  @shortfall == 0 or every each in @parishes {
    each.contribution.banded == 0
      or each.standing.payer().relief > 0
      or each.contribution.amount == each.contribution.cap.amount
  }
}

// Each contribution is worked out from that parish's own standing, by the policy's rules.
pub spec fn Assessment.follows_policy(self) -> Bool {
  all_banded = @parishes.sum(each => each.contribution.banded)
  every each in @parishes {
    payer = each.standing.payer()
    each.contribution.banded == banded_amount(@policy.bands, payer.income)
      and each.contribution.is_first_share_of(@policy.target, all_banded)
      and each.contribution.is_capped(@policy.caps, payer)
      and each.contribution.is_moved_towards(@policy.minimum)
      and each.contribution.is_relieved(payer)
      and each.contribution.is_redistributed_at(@first_round.level, @second_round.level, payer)
  }
}

// The contributions are the allocation's to the cent, so what's proved of relief and the minimum
// holds here too.
pub spec fn Assessment.is_as_allocated(self) -> Bool {
  payers = @parishes.map(each => each.standing.payer())
  if allocate(
    @policy.target, @policy.bands, @policy.caps, payers, @policy.minimum,
  ) returns allocated {
    @parishes.map(each => each.contribution) == allocated.contributions
      and @funding == allocated.funding
  }
}

// Settling up leaves the diocese with the same sum, and is fair to each parish.
pub spec fn Assessment.is_billed_fairly(self) -> Bool {
  @parishes.sum(each => each.bill) + @shortfall == @policy.target
    and every each in @parishes { each.is_billed_fairly(@policy.caps) }
}

// The bills are the settlement's to the cent, so all that can be settled is.
pub spec fn Assessment.is_as_settled(self) -> Bool {
  if settle(@parishes.map(each => each.position())) returns settled {
    @parishes.map(each => each.bill) == settled.bills
  }
}

pub spec fn Assessment.has_bills(self, issued: Issued) -> Bool {
  every each in @parishes { issued.get(each.standing.family.head.id) == each.bill }
}

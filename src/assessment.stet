// The whole calculation, from what the diocese has on file to what's due from each parish.
import ./allocation { Contribution, allocate }
import ./caps { Payer }
import ./estimates { Books }
import ./history { Gaps, History }
import ./money { Amount, Money, Percent, TooLarge }
import ./policy { Policy }
import ./register { Family, ParishId }
import ./sharing { Level }

pub data LastYear { contribution: Amount, relief: Amount = 0 }
pub data Hardship { percent: Percent, reason: Text }

pub data Diocese {
  policy: Policy,
  books: Books,
  last_year: Map<ParishId, LastYear>,
  hardships: Map<ParishId, Hardship>,
}

// What's known of a parish before the target is shared out.
pub data Standing { family: Family, history: History, last_year: LastYear, hardship: Hardship? }

pub data Assessed { standing: Standing, contribution: Contribution }

pub fn Standing.payer(self) -> Payer {
  Payer {
    income: @history.average,
    last_year: @last_year.contribution + @last_year.relief,
    relief: @hardship?.percent else 0,
  }
}

// Every report is written from one of these.
pub type Assessment {
  pub readonly policy: Policy,
  pub readonly parishes: List<Assessed>,
  pub readonly pool: Money,
  pub readonly level: Level,
  pub readonly shortfall: Money,
}
  claim @shortfall >= 0
    and @parishes.sum(each => each.contribution.due) + @shortfall == @policy.target

pub fn assess(diocese: Diocese) -> Assessment {
  claim if succeeds { identical(result.policy, diocese.policy) }
  claim if succeeds {
    every each in result.parishes {
      diocese.policy.caps.allow(each.standing.payer(), each.contribution.due)
    }
  }

  policy = diocese.policy
  standings = diocese.standings()
  allocation =
    allocate(policy.target, policy.bands, policy.caps, standings.map(standing => standing.payer()))
  parishes = List.filled_by(standings.size, i => Assessed {
    standing: standings[i],
    contribution: allocation.contributions[i],
  })

  Assessment {
    policy,
    parishes,
    pool: allocation.pool,
    level: allocation.level,
    shortfall: allocation.shortfall,
  }
}

// The diocese's totals are checked here, so that no later sum can be too large.
fn Diocese.standings(self) -> List<Standing> {
  _ = money.total(@last_year.map((_, each) => each.contribution + each.relief))
    else fail TooLarge {}

  var standings = List<Standing>(), gaps = Gaps { returns: [] }
  for family in @books.register.families(@policy.year) {
    history = History(
      @books, family.members, @policy.average, @policy.estimate_uplift_percent,
    ) catch Gaps(found) {
      gaps.returns.extend(found.returns)
      continue
    }

    asked = family.members.filter_map(member => @last_year.get(member.id))
    last_year = LastYear {
      contribution: asked.sum(each => each.contribution),
      relief: asked.sum(each => each.relief),
    }

    standings.push(Standing {
      family,
      history,
      last_year,
      hardship: @hardships.get(family.head.id),
    })
  }

  if not gaps.returns.is_empty() { fail gaps }
  _ = money.total(standings.map(each => Money(each.history.average))) else fail TooLarge {}

  standings
}

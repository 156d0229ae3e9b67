// Gathers what the diocese has on file into a standing for each parish that's assessed.
part proofs/standings

import ./caps { Payer }
import ./estimates { Books }
import ./history { Gaps, History, times_owed }
import ./money { Amount, Money, Percent, SignedAmount, TooLarge }
import ./policy { Policy }
import ./register { Family, Parish, ParishId, family_adds_up, is_in_one_family, only_one_has_an_id }

pub data LastYear { contribution: Amount, relief: Amount = 0, carried_forward: SignedAmount = 0 }
pub data Hardship { percent: Percent, reason: Text }

pub data Diocese {
  policy: Policy,
  books: Books,
  last_year: Map<ParishId, LastYear>,
  hardships: Map<ParishId, Hardship>,
}

// What's known of a parish before the target is shared out.
pub data Standing { family: Family, history: History, last_year: LastYear, hardship: Hardship? }

pub fn Standing.payer(self) -> Payer {
  claim result.income == @history.average
  claim result.last_year == @last_year.contribution + @last_year.relief
  claim if @hardship is some(granted) {
    result.relief == granted.percent
  } else {
    result.relief == 0
  }

  Payer {
    income: @history.average,
    last_year: @last_year.contribution + @last_year.relief,
    relief: @hardship?.percent else 0,
  }
}

// What the parish itself carried forward from last year. It has no row unless it was open then.
pub fn Diocese.balance(self, id: ParishId) -> SignedAmount {
  @last_year.get(id)?.carried_forward else 0
}

// The parishes that are open in the year that's assessed. No two have the same id.
pub spec fn Diocese.open_parishes(self) -> [Parish] {
  @books.register.parishes.values().filter(parish => parish.is_open(@policy.year))
}

// Whether `total` is these parishes' figures for last year, all together.
spec fn Diocese.is_last_year_of(self, members: [Parish], total: LastYear) -> Bool {
  total.contribution.units
      == members.sum(member => @last_year.get(member.id)?.contribution.units else 0)
    and total.relief.units == members.sum(member => @last_year.get(member.id)?.relief.units else 0)
    and total.carried_forward.units == members.sum(member => @balance(member.id).units)
}

// The standing has its own family's history and last year, its own relief, and nobody else's.
pub spec fn Diocese.gives(self, standing: Standing) -> Bool {
  Family { head, members } = standing.family
  members == @books.register.members(head, @policy.year)
    and standing.history.covers(members, @policy.average)
    and standing.history.is_averaged(members, @policy.average)
    and (every figure in standing.history.figures {
      @books.supports(figure) and @books.explains(figure, @policy.estimate_uplift_percent)
    })
    and @is_last_year_of(members, standing.last_year)
    and standing.hardship == @hardships.get(head.id)
}

// Of all the returns that are owed for the averaged years, the standing counts those of the
// parishes that are now part of it, once each, and none of any other parish.
pub spec fn Diocese.counts_once(self, standing: Standing) -> Bool {
  every id, parish in @books.register.parishes {
    every year in @policy.average.from..=@policy.average.to {
      is_its_own = @books.register.part_of(parish, @policy.year) == standing.family.head.id
      standing.history.figures.count(figure => figure.parish == id and figure.year == year)
        == if is_its_own and parish.is_open(year) { 1 } else { 0 }
    }
  }
}

// The diocese's totals are checked here, so that no later sum can be too large.
pub fn Diocese.standings(self) -> List<Standing> {
  claim if succeeds {
    result.map(standing => standing.family.head) == @open_parishes()
  }

  claim if succeeds {
    every standing in result { @gives(standing) and @counts_once(standing) }
  }

  _ = money.total(@last_year.map((_, each) => each.contribution + each.relief))
    else fail TooLarge {}

  var standings = List<Standing>(), gaps = Gaps { returns: [] }
  families = @books.register.families(@policy.year)
  for at, family in families {
    invariant if gaps.returns.is_empty() {
      standings.map(each => each.family.head) == families[..at].map(each => each.head)
    }

    history = History(
      @books, family.members, @policy.average, @policy.estimate_uplift_percent,
    ) catch Gaps(found) {
      gaps.returns.extend(found.returns)
      continue
    }

    standings.push(Standing {
      family,
      history,
      last_year: @last_year_of(family.members),
      hardship: @hardships.get(family.head.id),
    })
  }

  if not gaps.returns.is_empty() { fail gaps }
  _ = money.total(standings.map(each => Money(each.history.average))) else fail TooLarge {}

  prove every i, standing in standings { @counts_once(standing) } by {
    prove standing.family.head == @open_parishes()[i]
    nothing_is_counted_twice(self, standing)
  }

  standings
}

fn Diocese.last_year_of(self, members: [Parish]) -> LastYear {
  claim if succeeds { @is_last_year_of(members, result) }

  carried_forward = money.signed_total(members.map(member => @balance(member.id)))
    else fail TooLarge {}
  var total = LastYear { contribution: 0, carried_forward }
  for member in members {
    own = @last_year.get(member.id) else continue
    total.contribution += own.contribution
    total.relief += own.relief
  }

  total
}

// Averages the recent income of a parish and those that merged into it.
import json { Json }
import ./estimates { Books, Figure }
import ./money { Amount, Money, Percent, TooLarge }
import ./register { Parish, ParishId, Year }

pub data Period is Json { from: Year, to: Year } where from <= to, "can't end before it starts"

// `years` counts those in which any of the parishes was open. It's 0 for a parish that's too new
// to owe a return. `has_loss` looks only at the period's returns, whatever its estimates rest on.
pub data History { figures: List<Figure>, years: Size, average: Amount, has_loss: Bool }

// The returns that are missing, and can't be estimated.
pub data Gaps { returns: List<(ParishId, Year)> }

pub fn Gaps.messages(self) -> List<Text> {
  @returns.map(
    ((
      parish,
      year,
    )) => "returns/{year}/{parish}.csv: it's missing, and no other year gives an estimate; add one to estimates.csv"
  )
}

// How many of these parishes have this id and owe a return for this year of the period.
pub spec fn times_owed(members: [Parish], period: Period, id: ParishId, year: Int) -> Int {
  if period.from <= year <= period.to {
    members.count(member => member.id == id and member.is_open(year))
  } else {
    0
  }
}

fn returns_owed(members: [Parish], period: Period) -> List<(ParishId, Year)> {
  claim every id: ParishId {
    every year: Year {
      result.count(each => each.0 == id and each.1 == year) == times_owed(members, period, id, year)
    }
  }

  claim every each in result {
    period.from <= each.1 <= period.to and members.any(member => member.is_open(each.1))
  }

  var owed = List<(ParishId, Year)>()
  for year in period.from..period.to + 1 {
    invariant every id: ParishId {
      every then: Year {
        owed.count(each => each.0 == id and each.1 == then)
          == if then < year { times_owed(members, period, id, then) } else { 0 }
      }
    }

    owed.extend(
      members.filter(member => member.is_open(year)).map(member => (member.id, Year(year)))
    )
  }

  owed
}

fn years_open(members: [Parish], period: Period) -> Size {
  claim result == range_list(period.from, period.to + 1)
    .count(year => members.any(member => member.is_open(year)))
  claim every year in period.from..=period.to {
    if members.any(member => member.is_open(year)) { result > 0 }
  }

  var years = 0
  for year in period.from..period.to + 1 {
    if members.any(member => member.is_open(year)) { years += 1 }
  }

  years
}

// There's one figure for each return that's owed, and no other.
pub spec fn History.covers(self, members: [Parish], period: Period) -> Bool {
  every id: ParishId {
    every year: Year {
      @figures.count(figure => figure.parish == id and figure.year == year)
        == times_owed(members, period, id, year)
    }
  }
}

// The figures are averaged over the years in which any of the parishes was open.
pub spec fn History.is_averaged(self, members: [Parish], period: Period) -> Bool {
  @years == range_list(period.from, period.to + 1)
      .count(year => members.any(member => member.is_open(year)))
    and if @years == 0 {
      @figures.is_empty() and @average == 0
    } else {
      @average.units == @figures.sum(figure => figure.amount).units / @years
    }
}

pub fn History.new(books: Books, members: [Parish], period: Period, uplift: Percent) -> History {
  claim if succeeds { result.covers(members, period) }
  claim if succeeds { result.is_averaged(members, period) }

  // It stops for a gap only where there's no return and no estimate.
  claim if fails Gaps(gaps) {
    gaps.returns.size > 0
      and every each in gaps.returns { not books.has_figure(each.0, each.1, uplift) }
  }

  // Each figure is as it was filed, or the estimate that the rules give, which is above zero.
  claim if succeeds {
    every figure in result.figures { books.supports(figure) and books.explains(figure, uplift) }
  }

  var figures = List<Figure>(), gaps = List<(ParishId, Year)>()
  owed = returns_owed(members, period)
  for at, (parish, year) in owed {
    invariant if gaps.is_empty() {
      figures.map(figure => (figure.parish, figure.year)) == owed[..at]
    }

    match books.figure(parish, year, uplift) {
      some(figure) => figures.push(figure)
      none => gaps.push((parish, year))
    }
  }

  if not gaps.is_empty() { fail Gaps { returns: gaps } }

  total = money.total(figures.map(figure => Money(figure.amount))) else fail TooLarge {}
  years = years_open(members, period)
  prove figures.size == owed.size
  prove if owed.size > 0 { years > 0 } by {
    prove period.from <= owed[0].1 <= period.to and members.any(member => member.is_open(owed[0].1))
  }

  History {
    figures,
    years,
    average: if years == 0 { 0 } else { Money(total).div(years, :down) },
    has_loss: owed.any(key => books.returns.get(key) is some(filed) and filed.income.has_loss()),
  }
}

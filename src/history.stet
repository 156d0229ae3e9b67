// Averages the recent income of a parish and those that merged into it.
import json { Json }
import ./estimates { Books, Figure }
import ./money { Amount, Money, Percent, TooLarge }
import ./register { Parish, ParishId, Year }

pub data Period is Json { from: Year, to: Year } where from <= to, "can't end before it starts"

// `years` counts those in which any of the parishes was open. It's 0 for a parish that's too new
// to owe a return.
pub data History { figures: List<Figure>, years: Size, average: Amount }

// The returns that are missing, and can't be estimated.
pub data Gaps { returns: List<(ParishId, Year)> }

pub fn Gaps.messages(self) -> List<Text> {
  @returns.map(
    ((
      parish,
      year,
    )) => "returns/{year}/{parish}.csv: it's missing, and no other year gives an estimate; add one to estimates.csv"
  )
}

fn returns_owed(members: [Parish], period: Period) -> List<(ParishId, Year)> {
  claim every year in period.from..=period.to {
    every member in members {
      if member.is_open(year) { result.has((member.id, year)) }
    }
  }

  var owed = List<(ParishId, Year)>()
  for year in period.from..period.to + 1 {
    owed.extend(
      members.filter(member => member.is_open(year)).map(member => (member.id, Year(year)))
    )
  }

  owed
}

pub fn History.new(books: Books, members: [Parish], period: Period, uplift: Percent) -> History {
  // Each return that's owed is in the average, as it was filed or as an estimate above zero.
  claim if succeeds {
    result.figures.map(figure => (figure.parish, figure.year)) == returns_owed(members, period)
      and every figure in result.figures { books.supports(figure) }
  }

  claim if succeeds and result.years > 0 {
    result.average.units == result.figures.sum(figure => figure.amount).units / result.years
  }

  var figures = List<Figure>(), gaps = List<(ParishId, Year)>()
  owed = returns_owed(members, period)
  for at, (parish, year) in owed {
    invariant if gaps.is_empty() {
      figures.map(figure => (figure.parish, figure.year)) == owed[..at]
    }

    match books.figure(parish, year, uplift) {
      some(figure) => figures.push(figure)
      none => gaps.push((parish, year))
    }
  }

  if not gaps.is_empty() { fail Gaps { returns: gaps } }

  total = money.total(figures.map(figure => Money(figure.amount))) else fail TooLarge {}
  years = Set.of(figures.map(figure => figure.year)).size
  History { figures, years, average: if years == 0 { 0 } else { Money(total).div(years, :down) } }
}

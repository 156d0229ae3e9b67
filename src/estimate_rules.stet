// What a year's figure has to be. Only claims use these, so keep them apart from the code.
part of estimates

// A figure is either what the return says, or marked as an estimate and above zero.
pub spec fn Books.supports(self, figure: Figure) -> Bool {
  match @returns.get((figure.parish, figure.year)) {
    some(filed) => figure.source is :filed and figure.amount == filed.income.assessable
    none => figure.source is not :filed and figure.amount > 0
  }
}

// What's on file for one year: the return, or else the finance office's figure.
spec fn Books.on_file(self, parish: ParishId, year: Year) -> Amount? {
  if @returns.get((parish, year)) is some(filed) { return filed.income.assessable }
  @estimates.get((parish, year))?.assessable
}

// An amount in cents, with the uplift added once for each of `years`.
spec fn uplifted(amount: Amount, uplift: Percent, years: Int) -> Int {
  amount.units + amount.units * uplift.units / whole * years
}

// Whether something is on file before `then` for every parish that this one was made from.
spec fn Books.has_earlier(self, parish: ParishId, then: Year) -> Bool {
  decreases then

  if then == 1000 { return false }
  parts = @register.made_from(parish, then - 1)
  parts.size > 0 and every part in parts {
    @on_file(part, then - 1) is not none or @has_earlier(part, then - 1)
  }
}

// The total in cents of the latest such figure for each of them, uplifted to `year`.
spec fn Books.earlier_cents(
  self,
  parish: ParishId,
  then: Year,
  year: Year,
  uplift: Percent,
) -> Int {
  decreases then
  claim if then <= year { result >= 0 }

  if then == 1000 { return 0 }
  @register.made_from(parish, then - 1).sum(part => match @on_file(part, then - 1) {
    some(amount) => uplifted(amount, uplift, year - (then - 1))
    none => @earlier_cents(part, then - 1, year, uplift)
  })
}

// The first figure after `then` in cents, or 0 if there's none before the parish's next merger.
spec fn Books.later_cents(self, parish: ParishId, then: Year) -> Int {
  decreases 9999 - then

  if then == 9999 or @register.made_from(parish, then) != [parish] { return 0 }
  if @on_file(parish, then + 1) is some(amount) {
    amount.units
  } else {
    @later_cents(parish, then + 1)
  }
}

// A year's income in cents, from the first of README.md's sources that exists, or else 0.
pub spec fn Books.income_cents(self, parish: ParishId, year: Year, uplift: Percent) -> Int {
  if @on_file(parish, year) is some(amount) { return amount.units }
  if @has_earlier(parish, year) { return @earlier_cents(parish, year, year, uplift) }
  @later_cents(parish, year)
}

// Whether a figure that an estimate cites is the one on file.
spec fn Books.has(self, basis: Basis) -> Bool {
  @on_file(basis.parish, basis.year) == basis.amount
    and basis.was_filed == @returns.has((basis.parish, basis.year))
}

// The figure has the size that the rules give, and the source that it names is where it came from.
pub spec fn Books.explains(self, figure: Figure, uplift: Percent) -> Bool {
  figure.amount.units == @income_cents(figure.parish, figure.year, uplift) and match figure.source {
    :filed => @returns.has((figure.parish, figure.year))
    :office(reason) => @estimates.get((figure.parish, figure.year)) is some(given)
      and given.reason == reason
      and given.assessable == figure.amount
    :earlier(bases) => (every basis in bases { @has(basis) and basis.year < figure.year })
      and figure.amount.units
        == bases.sum(basis => uplifted(basis.amount, uplift, figure.year - basis.year))
    :later(basis) => @has(basis)
      and basis.parish == figure.parish
      and basis.year > figure.year
      and figure.amount == basis.amount
  }
}

// Whether the return was filed, or its estimate is above zero and at most a trillion.
pub spec fn Books.has_figure(self, parish: ParishId, year: Year, uplift: Percent) -> Bool {
  @returns.has((parish, year)) or 0 < @income_cents(parish, year, uplift) <= 100_000_000_000_000
}

// It doesn't pay to stop filing. Unless the finance office gives a figure, a parish that filed the
// year before is estimated at no less than that return and the uplift, whatever it files later.
pub proof fn not_filing_never_lowers_income(
  books: Books,
  parish: Parish,
  year: Year,
  last: Amount,
  uplift: Percent,
) {
  require year > 1000
    and books.register.parishes.get(parish.id) == parish
    and parish.is_open(year - 1)
  require books.returns.get((parish.id, year - 1))?.income.assessable == last
  require books.on_file(parish.id, year) is none

  // Any parish that it has just absorbed needs a figure too.
  require every part in books.register.made_from(parish.id, year - 1) {
    books.on_file(part, year - 1) is not none
  }

  claim books.income_cents(parish.id, year, uplift) >= last.units + percent_of(last, uplift).units
}

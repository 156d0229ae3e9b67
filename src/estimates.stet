// Finds a parish's assessable income for one year, whether or not it filed a return.
part estimate_rules

import ./income { Entry, Income }
import ./money { Amount, Money, Percent, percent_of, whole }
import ./register { Parish, ParishId, Register, Year }

pub data Return { entries: List<Entry>, income: Income }
pub data OfficeEstimate { assessable: Amount, reason: Text }

pub data Books {
  register: Register,
  returns: Map<(ParishId, Year), Return> = Map(),
  estimates: Map<(ParishId, Year), OfficeEstimate> = Map(),
}

// Another year's income, from a return or from the finance office.
pub data Basis { parish: ParishId, year: Year, amount: Amount, was_filed: Bool }

pub type Source = filed | office(reason: Text) | earlier(List<Basis>) | later(Basis)
pub data Figure { parish: ParishId, year: Year, amount: Amount, source: Source }

pub fn Figure.is_estimate(self) -> Bool { @source is not :filed }

// Returns none if the return is missing, and nothing gives an estimate above zero. An earlier
// figure is raised by `uplift` for each year since, so that it doesn't pay to stop filing.
pub fn Books.figure(self, parish: ParishId, year: Year, uplift: Percent) -> Figure? {
  claim if result is some(found) {
    found.parish == parish and found.year == year and @supports(found)
  }

  claim if result is some(found) { @explains(found, uplift) }
  claim (result is not none) == @has_figure(parish, year, uplift)

  if @returns.get((parish, year)) is some(filed) {
    return Figure { parish, year, amount: filed.income.assessable, source: :filed }
  }

  estimate = try @estimate(parish, year, uplift)
  if estimate.amount > 0 { estimate } else { none }
}

fn Books.estimate(self, parish: ParishId, year: Year, uplift: Percent) -> Figure? {
  if @estimates.get((parish, year)) is some(given) {
    return Figure { parish, year, amount: given.assessable, source: :office(given.reason) }
  }

  if @earlier_bases(parish, year) is some(bases) {
    raised =
      bases.map(basis => basis.amount + percent_of(basis.amount, uplift) * (year - basis.year))
    return Figure { parish, year, amount: try money.total(raised), source: :earlier(bases) }
  }

  basis = try @later_basis(parish, year)
  Figure { parish, year, amount: basis.amount, source: :later(basis) }
}

fn Books.basis(self, parish: ParishId, year: Year) -> Basis? {
  filed = @returns.get((parish, year))?.income.assessable
  amount = try (filed else @estimates.get((parish, year))?.assessable)
  Basis { parish, year, amount, was_filed: filed is not none }
}

// The latest figures before `year` that together cover the parish as it is in that year. So a
// parish that has absorbed another since its last return gets a figure for each.
fn Books.earlier_bases(self, parish: ParishId, year: Year) -> List<Basis>? {
  claim (result is not none) == @has_earlier(parish, year)
  claim if result is some(found) {
    every basis in found { @has(basis) and basis.year < year }
  }

  claim every uplift: Percent {
    if result is some(found) {
      found.sum(basis => uplifted(basis.amount, uplift, year - basis.year))
        == @earlier_cents(parish, year, year, uplift)
    }
  }

  var bases = List<Basis>(), wanted: List<ParishId> = [parish], then = year
  while not wanted.is_empty() {
    invariant then <= year and every basis in bases { @has(basis) and basis.year < year }
    invariant @has_earlier(parish, year) == every id in wanted { @has_earlier(id, then) }
    invariant every uplift: Percent {
      @cents_so_far(bases, wanted, then, year, uplift) == @earlier_cents(parish, year, year, uplift)
    }

    spec after = then
    if then == 1000 {
      prove not @has_earlier(wanted[0], then)
      return none
    }

    then -= 1
    successors = replace(edit wanted, [])
    for at, successor in successors {
      invariant every basis in bases { @has(basis) and basis.year < year }
      invariant @has_earlier(parish, year)
        == ((every id in wanted { @has_earlier(id, then) })
          and every id in successors[at..] { @has_earlier(id, after) })
      invariant every uplift: Percent {
        @cents_so_far(bases, wanted, then, year, uplift)
            + successors[at..].sum(id => @earlier_cents(id, after, year, uplift))
          == @earlier_cents(parish, year, year, uplift)
      }

      if not @step_back(successor, then, edit bases, edit wanted) { return none }
    }
  }

  bases
}

// What a search has found, and what it has still to find before `then`.
spec fn Books.cents_so_far(
  self,
  bases: [Basis],
  wanted: [ParishId],
  then: Year,
  year: Year,
  uplift: Percent,
) -> Int {
  bases.sum(basis => uplifted(basis.amount, uplift, year - basis.year))
    + wanted.sum(id => @earlier_cents(id, then, year, uplift))
}

// Adds the figures for `then` of the parish's forerunners to `bases`, and those that have none to
// `wanted`. Returns false if it has no forerunner.
fn Books.step_back(
  self,
  parish: ParishId,
  then: Year,
  edit bases: List<Basis>,
  edit wanted: List<ParishId>,
) -> Bool {
  require then < 9999
  claim every basis in bases {
    (old bases).has(basis) or (@has(basis) and basis.year == then)
  }

  claim (result and every id in wanted { @has_earlier(id, then) })
    == (@has_earlier(parish, then + 1) and every id in old wanted { @has_earlier(id, then) })
  claim every year: Year {
    every uplift: Percent {
      @cents_so_far(bases, wanted, then, year, uplift)
        == @cents_so_far(old bases, old wanted, then, year, uplift)
          + @earlier_cents(parish, then + 1, year, uplift)
    }
  }

  forerunners = @register.forerunners(parish, then)
  for at, id in forerunners {
    invariant every basis in bases {
      (old bases).has(basis) or (@has(basis) and basis.year == then)
    }

    invariant wanted == old wanted + forerunners[..at].filter(part => @on_file(part, then) is none)
    invariant every year: Year {
      every uplift: Percent {
        @cents_so_far(bases, wanted, then, year, uplift)
          == @cents_so_far(old bases, old wanted, then, year, uplift)
            + forerunners[..at].sum(part => match @on_file(part, then) {
              some(amount) => uplifted(amount, uplift, year - then)
              none => @earlier_cents(part, then, year, uplift)
            })
      }
    }

    if @basis(id, then) is some(basis) { bases.push(basis) } else { wanted.push(id) }
  }

  not forerunners.is_empty()
}

// A figure from after a merger won't do, since it includes another parish's income.
fn Books.later_basis(self, parish: ParishId, year: Year) -> Basis? {
  claim (result?.amount.units else 0) == @later_cents(parish, year)
  claim if result is some(found) { @has(found) and found.parish == parish and found.year > year }

  var then = year
  while @register.forerunners(parish, then) == [parish] {
    invariant then >= year and @later_cents(parish, then) == @later_cents(parish, year)

    then = try Year.of(then + 1)
    if @basis(parish, then) is some(basis) { return basis }
  }

  none
}

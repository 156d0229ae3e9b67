// Finds a parish's assessable income for one year, whether or not it filed a return.
import ./income { Entry, Income }
import ./money { Amount, Money, Percent, percent_of }
import ./register { ParishId, Register, Year }

pub data Return { entries: List<Entry>, income: Income }
pub data OfficeEstimate { assessable: Amount, reason: Text }

pub data Books {
  register: Register,
  returns: Map<(ParishId, Year), Return> = Map(),
  estimates: Map<(ParishId, Year), OfficeEstimate> = Map(),
}

// Another year's income, from a return or from the finance office.
pub data Basis { parish: ParishId, year: Year, amount: Amount, was_filed: Bool }

pub type Source = filed | office(reason: Text) | earlier(List<Basis>) | later(Basis)
pub data Figure { parish: ParishId, year: Year, amount: Amount, source: Source }

pub fn Figure.is_estimate(self) -> Bool { @source is not :filed }

// A figure is either what the return says, or marked as an estimate and above zero.
pub spec fn Books.supports(self, figure: Figure) -> Bool {
  match @returns.get((figure.parish, figure.year)) {
    some(filed) => figure.source is :filed and figure.amount == filed.income.assessable
    none => figure.source is not :filed and figure.amount > 0
  }
}

// Returns none if the return is missing, and nothing gives an estimate above zero. An earlier
// figure is raised by `uplift` for each year since, so that it doesn't pay to stop filing.
pub fn Books.figure(self, parish: ParishId, year: Year, uplift: Percent) -> Figure? {
  claim if result is some(found) {
    found.parish == parish and found.year == year and @supports(found)
  }

  claim if @returns.has((parish, year)) { result is not none }

  if @returns.get((parish, year)) is some(filed) {
    return Figure { parish, year, amount: filed.income.assessable, source: :filed }
  }

  estimate = try @estimate(parish, year, uplift)
  if estimate.amount > 0 { estimate } else { none }
}

fn Books.estimate(self, parish: ParishId, year: Year, uplift: Percent) -> Figure? {
  if @estimates.get((parish, year)) is some(given) {
    return Figure { parish, year, amount: given.assessable, source: :office(given.reason) }
  }

  if @earlier_bases(parish, year) is some(bases) {
    raised =
      bases.map(basis => basis.amount + percent_of(basis.amount, uplift) * (year - basis.year))
    return Figure { parish, year, amount: try money.total(raised), source: :earlier(bases) }
  }

  basis = try @later_basis(parish, year)
  Figure { parish, year, amount: basis.amount, source: :later(basis) }
}

fn Books.basis(self, parish: ParishId, year: Year) -> Basis? {
  filed = @returns.get((parish, year))?.income.assessable
  amount = try (filed else @estimates.get((parish, year))?.assessable)
  Basis { parish, year, amount, was_filed: filed is not none }
}

// The latest figures before `year` that together cover the parish as it is in that year. So a
// parish that has absorbed another since its last return gets a figure for each.
fn Books.earlier_bases(self, parish: ParishId, year: Year) -> List<Basis>? {
  var bases = List<Basis>(), wanted: List<ParishId> = [parish], then = year
  while not wanted.is_empty() {
    then = try Year.of(then - 1)
    for successor in replace(edit wanted, []) {
      forerunners = @register.forerunners(successor, then)
      if forerunners.is_empty() { return none }
      for id in forerunners {
        if @basis(id, then) is some(basis) { bases.push(basis) } else { wanted.push(id) }
      }
    }
  }

  bases
}

// A figure from after a merger won't do, since it includes another parish's income.
fn Books.later_basis(self, parish: ParishId, year: Year) -> Basis? {
  var then = year
  while @register.forerunners(parish, then) == [parish] {
    then = try Year.of(then + 1)
    if @basis(parish, then) is some(basis) { return basis }
  }

  none
}

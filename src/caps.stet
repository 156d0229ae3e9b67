// The most that a parish can contribute, or be billed.
import json { Json }
import ./money { Amount, Money, Percent, percent_of, whole }

pub data Caps is Json {
  percent_of_income: Percent = 100,
  increase_percent: Percent? = none,
  maximum: Amount? = none,
}

// A contribution and its relief together, each of which is an Amount.
pub type BeforeRelief = Money where 0 <= it <= 2_000_000_000_000

// What the caps need to know of a parish.
pub data Payer { income: Amount, last_year: BeforeRelief, relief: Percent = 0 }

pub type Kind = income | increase | maximum
pub data Cap { kind: Kind, amount: Amount }

// The caps as a treasurer would check them, in exact arithmetic and with no rounding.
pub spec fn Caps.allow(self, payer: Payer, amount: Money) -> Bool {
  amount.units * whole <= payer.income.units * @percent_of_income.units
    and (if @maximum is some(maximum) { amount <= maximum })
    and if @increase_percent is some(increase) and payer.last_year > 0 {
      amount.units * whole <= payer.last_year.units * (whole + increase.units)
    }
}

// Returns none if that kind of cap doesn't apply to the payer.
pub fn Caps.limit(self, kind: Kind, payer: Payer) -> Money? {
  match kind {
    :income => percent_of(payer.income, @percent_of_income)
    :increase if payer.last_year == 0 => none
    :increase =>
      Money.units(payer.last_year.units * (whole + (try @increase_percent).units) / whole)
    :maximum => @maximum
  }
}

pub fn Caps.lowest(self, payer: Payer) -> Cap {
  claim @allow(payer, result.amount) and not @allow(payer, result.amount + 0.01)
  claim @limit(result.kind, payer) == Money(result.amount)

  var lowest = Cap { kind: :income, amount: percent_of(payer.income, @percent_of_income) }
  for kind in [Kind.increase, Kind.maximum] {
    if @limit(kind, payer) is some(amount) and amount < lowest.amount {
      lowest = Cap { kind, amount }
    }
  }

  lowest
}

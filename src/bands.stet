// The diocese's bands, which are marginal: each rate applies only to the income inside its band.
import json { Json }
import ./money { Amount, Money, Percent, percent_of, whole }

pub data Band is Json { above: Amount, percent: Percent }

pub type Bands = List<Band>
  where it.size > 0, "must have at least one band",
    every i in 1..it.size { it[i - 1].above < it[i].above }, "must be in rising order"

// The part of the income that falls in the band at `index`.
pub fn income_within(bands: Bands, index: Size, income: Amount) -> Amount {
  require index < bands.size
  claim result == match bands.get(index + 1) {
    some(next) => min(max(income - bands[index].above, 0), next.above - bands[index].above)
    none => max(income - bands[index].above, 0)
  }

  top = if bands.get(index + 1) is some(next) { min(income, next.above) } else { income }
  top - min(income, bands[index].above)
}

pub fn charge_within(bands: Bands, index: Size, income: Amount) -> Amount {
  require index < bands.size
  claim result.units
    == income_within(bands, index, income).units * bands[index].percent.units / whole

  percent_of(income_within(bands, index, income), bands[index].percent)
}

// What the bands charge on an income. The target is shared in proportion to this.
pub fn banded_amount(bands: Bands, income: Amount) -> Amount {
  claim result <= income
  claim result == range_list(0, bands.size).sum(index => Money(charge_within(bands, index, income)))

  var total = Money(0)
  for index in 0..bands.size {
    invariant 0 <= total <= income and if index < bands.size { total <= bands[index].above }

    total += charge_within(bands, index, income)
  }

  total
}

// Crossing into a higher band never lowers the charge in any band.
pub proof fn more_income_is_never_charged_less(
  bands: Bands,
  index: Size,
  low: Amount,
  high: Amount,
) {
  require index < bands.size and low <= high
  claim charge_within(bands, index, low) <= charge_within(bands, index, high)
}

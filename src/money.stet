// Exact amounts and percentages, and how people write them.

pub type Money = Decimal(2)

// A sum that's owed or received. The limit leaves room to add many of them without overflow.
pub type Amount = Money where 0 <= it <= 1_000_000_000_000

// A balance, or a line in a parish's books, where a refund or a loss is negative.
pub type SignedAmount = Money where -1_000_000_000_000 <= it <= 1_000_000_000_000

// The failure for a total that isn't an Amount.
pub data TooLarge {}

pub type Rate = Decimal(2)
pub type Percent = Rate where 0 <= it <= 100

// The `units` of 100%.
pub const whole = 10_000

// Rounds down, so that a cap which is a percentage is never exceeded by a part of a cent.
pub fn percent_of(amount: Amount, percent: Percent) -> Amount {
  claim result.units * whole <= amount.units * percent.units < (result.units + 1) * whole
  claim result <= amount

  Money.units(amount.units * percent.units / whole)
}

// Returns none if the sum isn't an Amount. It can't overflow, however many there are.
pub fn total(amounts: [Money]) -> Amount? {
  claim if result is some(sum) { sum == amounts.sum() }
  claim (result is none) == not (0 <= amounts.sum() <= 1_000_000_000_000)

  Amount.of(Money.units(try Int.of(amounts.sum(amount => i128(amount.units)))))
}

// The same, for a sum that may be below zero.
pub fn signed_total(amounts: [SignedAmount]) -> SignedAmount? {
  claim if result is some(sum) { sum.units == amounts.sum(amount => amount.units) }

  SignedAmount.of(Money.units(try Int.of(amounts.sum(amount => i128(amount.units)))))
}

// Reads an amount as bookkeepers write it, such as 1234.5, $1,234.50, -20 or (20.00).
pub fn parse(written: Str) -> SignedAmount? {
  text = written.trim()
  negated = text.strip_prefix("-") else text.strip_prefix("(")?.strip_suffix(")")
  (integer, fraction) = without_currency(negated else text).cut('.')
  if not is_grouped(integer) { return none }

  // 1.500 is refused, since in some books it means 1,500.
  cents = fraction else "0"
  if cents.size > 2 or not is_digits(cents) { return none }

  sign = if negated is none { "" } else { "-" }
  SignedAmount.of(try Money.read("{sign}{integer.replace(",", "")}.{cents}"))
}

const around_amount = ascii_set("() \t")

// Whether two cells, joined by a comma, may be one amount that was split there.
pub fn may_be_one_amount(joined: Str) -> Bool {
  parse(joined.trim_chars(around_amount)) is not none
}

fn without_currency(text: Str) -> Str {
  text.strip_prefix("$") else text.strip_prefix("£") else text.strip_prefix("€") else text
}

pub fn is_digits(text: Str) -> Bool {
  not text.is_empty() and text.bytes.all(byte => byte.is_digit())
}

// Commas may only separate thousands, so that 12,50 isn't read as 1,250.
fn is_grouped(integer: Str) -> Bool {
  (first, rest) = integer.cut(',')
  groups = rest else return is_digits(first)
  is_digits(first)
    and first.size <= 3
    and not first.starts_with("0")
    and groups.split(',').all(group => group.size == 3 and is_digits(group))
}

pub fn show(amount: Money) -> Text { amount.text().with_commas() }

pub fn show_percent(percent: Rate) -> Text { "{percent.text().without_trailing_zeros()}%" }

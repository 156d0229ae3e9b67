// Turns one annual return into assessable income.
import json { Json }
import ./money { Amount, Money, Percent, Rate, SignedAmount, percent_of, whole }

// Collections for other charities aren't a category, so no policy can make them assessable.
pub type Category =
  | offertory
  | donations
  | fundraising
  | fees
  | rents
  | investments
  | bequests
  | grants
  | building_fund
  | school
  | cemetery
  | other

pub Category is Shown, FromText {
  misfit = "must be a category of income"
  fn text(self) -> Text { @name }
  fn read(text: Str) -> Category? { Category.from_name(text) }
}

pub type Treatment =
  | income(Category)
  | passed_on                 // a collection for another charity, which has its own account
  | passed_on_from(Category)  // the payment of such a collection that was booked as income
  | not_income                // an expense, a loan, a transfer or a subtotal

pub data Entry { account: Text, amount: SignedAmount, treatment: Treatment }

// In each return, the `first` part of a category is exempt, and then `percent` of the rest.
pub data Exemption is Json { first: Amount = 0, percent: Percent = 0 }
pub type Exemptions = Map<Category, Exemption>

// `own` is what's left once collections have been passed on. It's negative for a loss.
pub data Subtotal { category: Category, own: Money, assessable: Amount }

pub data Income { subtotals: List<Subtotal>, assessable: Amount }

pub fn Income.has_loss(self) -> Bool { @subtotals.any(each => each.own < 0) }

pub type Unusable =
  | no_income
  | too_large
  | wrong_sign(Category)
  | only_losses
  | passed_on_out_of_range(Category)

const sign_advice = "to reverse an account's sign, put reversed under sign in the parish's own row "
  + "for it in accounts.csv, or take that out if it's there"

pub fn Unusable.message(self) -> Text {
  match self {
    :no_income => "there's no line of income; enter a 0, or remove the file to have it estimated"
    :too_large => "its lines add up to more than a trillion"
    :wrong_sign(category) => "the total for {category} is below zero; {sign_advice}"
    :only_losses =>
      "its income is below zero; if its books show credits, reverse their sign in accounts.csv"
    :passed_on_out_of_range(category) =>
      "what's passed on from {category} has to be between zero and what was received"
  }
}

spec fn booked(entries: [Entry], treatment: Treatment) -> Money {
  entries.filter(entry => entry.treatment == treatment).sum(entry => entry.amount)
}

fn total(entries: [Entry], treatment: Treatment) -> Money {
  claim result == booked(entries, treatment)

  entries.sum(entry => if entry.treatment == treatment { entry.amount } else { Money(0) })
}

fn own_income(entries: [Entry], category: Category) -> Money {
  total(entries, :income(category)) - total(entries, :passed_on_from(category))
}

// A loss in one category doesn't reduce the others.
fn assessable_part(own: SignedAmount, exemption: Exemption) -> Amount {
  if own <= exemption.first { return 0 }
  percent_of(own - exemption.first, Rate(100) - exemption.percent)
}

spec fn assessable_cents(entries: [Entry], exemptions: Exemptions, category: Category) -> Int {
  exemption = exemptions.get(category) else Exemption {}
  own = booked(entries, :income(category)) - booked(entries, :passed_on_from(category))
  max(own.units - exemption.first.units, 0) * (whole - exemption.percent.units) / whole
}

fn subtotal(entries: [Entry], exemptions: Exemptions, category: Category) -> Subtotal {
  claim result.assessable.units == assessable_cents(entries, exemptions, category)

  own = own_income(entries, category)
  exemption = exemptions.get(category) else Exemption {}
  Subtotal { category, own, assessable: assessable_part(own, exemption) }
}

// A blank form, or one whose signs are reversed, would otherwise pass for an income of zero.
fn check_usable(entries: [Entry]) {
  claim succeeds == is_usable(entries)

  prove entries.map(entry => Money(entry.amount).abs())
    == entries.map(entry => max(Money(entry.amount), -Money(entry.amount)))
  if not entries.any(entry => entry.treatment is :income(_)) { fail Unusable.no_income }
  if money.total(entries.map(entry => Money(entry.amount).abs())) is none {
    fail Unusable.too_large
  }

  for category in [Category.offertory, Category.donations] {
    if total(entries, :income(category)) < 0 { fail Unusable.wrong_sign(category) }
  }

  if Category.all.any(category => total(entries, :income(category)) < 0)
      and not Category.all.any(category => total(entries, :income(category)) > 0) {
    fail Unusable.only_losses
  }

  for category in Category.all {
    passed_on = total(entries, :passed_on_from(category))
    if passed_on < 0 or passed_on > max(total(entries, :income(category)), 0) {
      fail Unusable.passed_on_out_of_range(category)
    }
  }
}

// Whether this is what the lines come to, once collections and exempt income are out.
pub spec fn Income.is_from(self, entries: [Entry], exemptions: Exemptions) -> Bool {
  @assessable.units == Category.all.sum(category => assessable_cents(entries, exemptions, category))
}

// Nobody gives less than nothing, so such a return has a wrong sign.
pub spec fn has_negative_giving(entries: [Entry]) -> Bool {
  booked(entries, :income(:offertory)) < 0 or booked(entries, :income(:donations)) < 0
}

// Reversed signs look like this.
spec fn has_only_losses(entries: [Entry]) -> Bool {
  (any category in Category.all { booked(entries, :income(category)) < 0 })
    and every category in Category.all { booked(entries, :income(category)) <= 0 }
}

// The returns that have to be accepted. How a loss compares with the other income is no part of it.
spec fn is_usable(entries: [Entry]) -> Bool {
  (any entry in entries { entry.treatment is :income(_) })
    and entries.sum(entry => max(Money(entry.amount), -Money(entry.amount))) <= 1_000_000_000_000
    and not has_negative_giving(entries)
    and not has_only_losses(entries)
    and every category in Category.all {
      0 <= booked(entries, :passed_on_from(category)) <= max(booked(entries, :income(category)), 0)
    }
}

pub fn assess(entries: [Entry], exemptions: Exemptions) -> Income {
  claim if succeeds { result.is_from(entries, exemptions) }
  claim if has_negative_giving(entries) { fails }
  claim succeeds == is_usable(entries)
  claim if succeeds {
    result.subtotals.map(each => each.category) == Category.all
      and result.assessable == result.subtotals.sum(each => each.assessable)
      and every each in result.subtotals {
        each.assessable.units == assessable_cents(entries, exemptions, each.category)
      }
  }

  // A parish is never assessed on more than it received for itself and kept.
  claim if succeeds {
    every each in result.subtotals {
      paid_on = booked(entries, :passed_on_from(each.category))
      paid_on >= 0 and each.assessable <= max(booked(entries, :income(each.category)) - paid_on, 0)
    }
  }

  check_usable(entries)
  subtotals = Category.all.map(category => subtotal(entries, exemptions, category))
  Income { subtotals, assessable: subtotals.sum(each => each.assessable) }
}

// A collection that has its own account changes no category, wherever it is in the return.
pub proof fn collection_is_ignored(
  before: [Entry],
  collection: Entry,
  after: [Entry],
  exemptions: Exemptions,
  category: Category,
) {
  require collection.treatment == :passed_on
  claim assessable_cents(before + [collection] + after, exemptions, category)
    == assessable_cents(before + after, exemptions, category)
}

// Nor does one that was booked as income, and then paid on.
pub proof fn paid_collection_is_ignored(
  entries: [Entry],
  received: Entry,
  paid: Entry,
  exemptions: Exemptions,
  category: Category,
) {
  require received.treatment is :income(source) and paid.treatment == :passed_on_from(source)
  require received.amount == paid.amount
  claim assessable_cents(entries + [received, paid], exemptions, category)
    == assessable_cents(entries, exemptions, category)
}

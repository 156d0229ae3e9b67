// Phrases that the council's comparison and the parishes' statements share.
import ./billing { Billing }
import ./caps
import ./estimates { Basis, Figure }
import ./money { Money, Percent, show, show_percent }
import ./register { Family, Parish }

// Many parishes share a name, so the id goes with it.
pub fn label(parish: Parish) -> Text { "{parish.name} ({parish.id})" }

pub table cap_name(kind: caps.Kind) -> Str {
  :income   => "income cap"
  :increase => "increase limit"
  :maximum  => "maximum"
}

// Goes before "assessment" in a title.
pub fn revised(billing: Billing) -> Text {
  if billing is :issued { "revised " } else { "" }
}

pub const sign_of_a_balance = "A balance below zero is owed to the parish."

// Says how a figure was estimated, or returns none if it comes from a return.
pub fn estimate(figure: Figure, uplift: Percent) -> Text? {
  how: Text = match figure.source {
    :filed => return none
    :office(reason) => "by the finance office ({reason})"
    :later(later) => "from {basis(later)}"
    :earlier(bases) => {
      raised = if uplift > 0 { ", plus {show_percent(uplift)} for each year since" } else { "" }
      "from {bases.map(basis).join(" and ")}{raised}"
    }
  }

  "The {figure.year} return of {figure.parish} is missing. "
    + "Its assessable income was estimated at {show(figure.amount)} {how}."
}

fn basis(used: Basis) -> Text {
  kind = if used.was_filed { "return" } else { "estimate" }
  "the {used.year} {kind} for {used.parish} ({show(used.amount)})"
}

// Returns none if no parish has merged into this one.
pub fn mergers(family: Family) -> Text? {
  merged = family.members[1..].filter_map(
    parish => "{label(parish)} up to {(try parish.merger).last_year}"
  )
  if merged.is_empty() { return none }
  "{label(family.head)} carries the history of {merged.join(" and ")}."
}

pub fn fraction(sum: Money, part: Money, all: Money) -> Text {
  "{show(sum)} x {show(part)} / {show(all)}"
}

type Tenths = Decimal(1)

// Returns none if there's nothing to compare with.
pub fn percentage(part: Money, all: Money) -> Text? {
  "{try Tenths.from_ratio(part.units * 100, all.units, :half_up)}%"
}

pub fn change(before: Money, after: Money) -> Text? {
  "{if after > before { "+" } else { "" }}{try percentage(after - before, before)}"
}

expect change(200, 221) == "+10.5%"
expect change(200, 199) == "-0.5%"
expect change(0, 5) is none

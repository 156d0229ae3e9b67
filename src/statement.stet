// One parish's calculation, from the lines of its returns to its bill.
import ./assessment { Assessment }
import ./balance_working
import ./bands { Bands, charge_within, income_within }
import ./billing { Assessed }
import ./caps { Caps, Kind, Payer }
import ./contribution_working
import ./estimates { Figure, Return }
import ./income { Treatment }
import ./money { show, show_percent }
import ./page { Page }
import ./policy { Policy }
import ./standings { Diocese, Standing }
import ./wording

pub fn report(assessment: Assessment, diocese: Diocese, parish: Assessed) -> Text {
  standing = parish.standing
  policy = assessment.policy
  revised = wording.revised(assessment.billing)
  var page = Page("{wording.label(standing.family.head)}: {revised}assessment for {policy.year}")
  add_summary(edit page, parish, assessment)
  for figure in standing.history.figures {
    filed = diocese.books.returns.get((figure.parish, figure.year)) else continue
    add_return(edit page, figure, filed)
  }

  add_average(edit page, standing, policy)
  add_bands(edit page, parish, policy.bands)
  add_caps(edit page, standing.payer(), policy.caps)
  contribution_working.add(edit page, parish, assessment)
  balance_working.add(edit page, diocese, parish, assessment.billing)
  page.text
}

fn add_summary(edit page: Page, parish: Assessed, assessment: Assessment) {
  Assessed { standing, contribution, bill } = parish
  policy = assessment.policy
  if assessment.billing is :no_balances {
    page.paragraph("Contribution to {policy.diocese}: {show(contribution.amount)}")
  } else {
    page.paragraph("Bill from {policy.diocese}: {show(bill)}")
    page.paragraph(
      `The bill is the amount to pay. "Settling up", below, sets it against the contribution.`
    )
  }

  if assessment.billing is :issued {
    page.paragraph("This isn't a new bill. The one that was issued stands.")
  }

  if standing.history.figures.any(figure => figure.is_estimate()) {
    page.paragraph("This rests partly on ESTIMATED income, because a return is missing.")
  }

  if wording.mergers(standing.family) is some(mergers) { page.paragraph(mergers) }
}

fn add_return(edit page: Page, figure: Figure, filed: Return) {
  page.heading("The {figure.year} return of {figure.parish}")
  var lines: List<List<Text>> = [["Account", "Amount", "Treated as"]]
  for entry in filed.entries {
    lines.push([entry.account, show(entry.amount), describe(entry.treatment)])
  }

  page.columns(lines, [:left, :right])

  var totals: List<List<Text>> = [["Category", "Own income", "Exempt", "Assessable"]]
  for each in filed.income.subtotals {
    if each.own == 0 { continue }
    exempt: Text = if each.own < 0 { "a loss" } else { show(each.own - each.assessable) }
    totals.push([each.category.name, show(each.own), exempt, show(each.assessable)])
  }

  totals.push(["Total", "", "", show(filed.income.assessable)])
  page.columns(totals, [:left, :right, :right, :right])
}

fn describe(treatment: Treatment) -> Text {
  match treatment {
    :income(category) => category.name
    :passed_on => "passed on, so not income"
    :passed_on_from(category) => "passed on, so taken out of {category}"
    :not_income => "not income"
  }
}

fn add_average(edit page: Page, standing: Standing, policy: Policy) {
  page.heading("Average income, {policy.average.from} to {policy.average.to}")
  history = standing.history
  if history.years == 0 {
    return page.paragraph("The parish opened after these years, so it has no income to assess yet.")
  }

  var rows: List<List<Text>> = [["Year", "Parish", "Assessable", "Source"]]
  for figure in history.figures {
    source = if figure.is_estimate() { "ESTIMATED" } else { "return" }
    rows.push(["{figure.year}", figure.parish, show(figure.amount), source])
  }

  rows.push(["Average", "", show(history.average), history.years.with_noun("year", "years")])
  page.columns(rows, [:left, :left, :right])
  for figure in history.figures {
    page.paragraph(wording.estimate(figure, policy.estimate_uplift_percent) else continue)
  }
}

fn add_bands(edit page: Page, parish: Assessed, bands: Bands) {
  page.heading("Bands")
  average = parish.standing.history.average
  var rows: List<List<Text>> = [["Band", "Income in it", "Rate", "Amount"]]
  for index, band in bands {
    rows.push([
      "Above {show(band.above)}",
      show(income_within(bands, index, average)),
      show_percent(band.percent),
      show(charge_within(bands, index, average)),
    ])
  }

  rows.push(["Banded amount", "", "", show(parish.contribution.banded)])
  page.columns(rows, [:left, :right, :right, :right])
}

fn add_caps(edit page: Page, payer: Payer, caps: Caps) {
  page.heading("Caps")
  page.columns(Kind.all.filter_map(kind => cap_row(kind, payer, caps)), [:left, :right])
}

fn cap_row(kind: Kind, payer: Payer, caps: Caps) -> List<Text>? {
  working: Text = match kind {
    :income => "{show_percent(caps.percent_of_income)} of the average income"
    :increase => "{show_percent(try caps.increase_percent)} more than last year's {show(payer.last_year)}, before any relief"
    :maximum => "for any parish"
  }

  [wording.cap_name(kind), show(try caps.limit(kind, payer)), working]
}

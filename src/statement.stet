// One parish's calculation, from the lines of its returns to its bill.
import ./allocation { Contribution, Round }
import ./assessment { Assessed, Assessment, Diocese, Standing }
import ./balance_working
import ./bands { Bands, charge_within, income_within }
import ./caps { Caps, Kind, Payer }
import ./estimates { Figure, Return }
import ./income { Treatment }
import ./minimum_working
import ./money { Amount, Money, Rate, show, show_percent }
import ./page { Page }
import ./policy { Policy }
import ./sharing { Level }
import ./wording { fraction }

pub fn report(assessment: Assessment, diocese: Diocese, parish: Assessed) -> Text {
  Assessed { standing, contribution, bill } = parish
  policy = assessment.policy
  revised = wording.revised(assessment.billing)
  var page = Page("{wording.label(standing.family.head)}: {revised}assessment for {policy.year}")
  if assessment.billing is :no_balances {
    page.paragraph("Contribution to {policy.diocese}: {show(contribution.amount)}")
  } else {
    page.paragraph("Bill from {policy.diocese}: {show(bill)}")
    page.paragraph(
      `The bill is the amount to pay. "Settling up", below, sets it against the contribution.`
    )
  }

  if assessment.billing is :issued {
    page.paragraph("This isn't a new bill. The one that was issued stands.")
  }

  if standing.history.figures.any(figure => figure.is_estimate()) {
    page.paragraph("This rests partly on ESTIMATED income, because a return is missing.")
  }

  if wording.mergers(standing.family) is some(mergers) { page.paragraph(mergers) }
  for figure in standing.history.figures {
    filed = diocese.books.returns.get((figure.parish, figure.year)) else continue
    add_return(edit page, figure, filed)
  }

  add_average(edit page, standing, policy)
  add_bands(edit page, parish, policy.bands)
  add_caps(edit page, standing.payer(), policy.caps)
  add_contribution(edit page, parish, policy.minimum)
  if contribution.banded > 0 { add_first_round(edit page, contribution, assessment) }
  if minimum_working.paragraph(contribution, policy.minimum, assessment.funding) is some(working) {
    page.paragraph(working)
  }

  if contribution.banded > 0 or contribution.for_minimum > 0 { add_relief(edit page, parish) }
  if contribution.banded > 0 { add_second_round(edit page, parish, assessment.second_round) }
  balance_working.add(edit page, diocese, parish, assessment.billing)
  page.text
}

fn add_return(edit page: Page, figure: Figure, filed: Return) {
  page.heading("The {figure.year} return of {figure.parish}")
  var lines: List<List<Text>> = [["Account", "Amount", "Treated as"]]
  for entry in filed.entries {
    lines.push([entry.account, show(entry.amount), describe(entry.treatment)])
  }

  page.columns(lines, [:left, :right])

  var totals: List<List<Text>> = [["Category", "Own income", "Exempt", "Assessable"]]
  for each in filed.income.subtotals {
    if each.own == 0 { continue }
    exempt: Text = if each.own < 0 { "a loss" } else { show(each.own - each.assessable) }
    totals.push([each.category.name, show(each.own), exempt, show(each.assessable)])
  }

  totals.push(["Total", "", "", show(filed.income.assessable)])
  page.columns(totals, [:left, :right, :right, :right])
}

fn describe(treatment: Treatment) -> Text {
  match treatment {
    :income(category) => category.name
    :passed_on => "passed on, so not income"
    :passed_on_from(category) => "passed on, so taken out of {category}"
    :not_income => "not income"
  }
}

fn add_average(edit page: Page, standing: Standing, policy: Policy) {
  page.heading("Average income, {policy.average.from} to {policy.average.to}")
  history = standing.history
  if history.years == 0 {
    return page.paragraph("The parish opened after these years, so it has no income to assess yet.")
  }

  var rows: List<List<Text>> = [["Year", "Parish", "Assessable", "Source"]]
  for figure in history.figures {
    source = if figure.is_estimate() { "ESTIMATED" } else { "return" }
    rows.push(["{figure.year}", figure.parish, show(figure.amount), source])
  }

  rows.push(["Average", "", show(history.average), history.years.with_noun("year", "years")])
  page.columns(rows, [:left, :left, :right])
  for figure in history.figures {
    page.paragraph(wording.estimate(figure, policy.estimate_uplift_percent) else continue)
  }
}

fn add_bands(edit page: Page, parish: Assessed, bands: Bands) {
  page.heading("Bands")
  average = parish.standing.history.average
  var rows: List<List<Text>> = [["Band", "Income in it", "Rate", "Amount"]]
  for index, band in bands {
    rows.push([
      "Above {show(band.above)}",
      show(income_within(bands, index, average)),
      show_percent(band.percent),
      show(charge_within(bands, index, average)),
    ])
  }

  rows.push(["Banded amount", "", "", show(parish.contribution.banded)])
  page.columns(rows, [:left, :right, :right, :right])
}

fn add_caps(edit page: Page, payer: Payer, caps: Caps) {
  page.heading("Caps")
  page.columns(Kind.all.filter_map(kind => cap_row(kind, payer, caps)), [:left, :right])
}

fn cap_row(kind: Kind, payer: Payer, caps: Caps) -> List<Text>? {
  working: Text = match kind {
    :income => "{show_percent(caps.percent_of_income)} of the average income"
    :increase => "{show_percent(try caps.increase_percent)} more than last year's {show(payer.last_year)}, before any relief"
    :maximum => "for any parish"
  }

  [wording.cap_name(kind), show(try caps.limit(kind, payer)), working]
}

fn add_contribution(edit page: Page, parish: Assessed, minimum: Amount) {
  page.heading("Contribution")
  contribution = parish.contribution
  var rows: List<List<Text>> = [["First share", show(contribution.first_share)]]
  if contribution.cut > 0 {
    rows.push(["Cut by the {wording.cap_name(contribution.cap.kind)}", show(-contribution.cut)])
  }

  rows.push(["Redistributed in the first round", show(contribution.first_round)])
  if minimum_working.row(contribution, minimum) is some(row) { rows.push(row) }
  rows.push(["Contribution before relief", show(contribution.before_relief())])
  if parish.standing.hardship is some(granted) {
    rows.push([
      "Hardship relief of {show_percent(granted.percent)}",
      show(-contribution.relief),
      granted.reason,
    ])
  }

  rows.push(["Redistributed in the second round", show(contribution.second_round)])
  rows.push(["Contribution", show(contribution.amount)])
  page.columns(rows, [:left, :right])
}

fn add_first_round(edit page: Page, contribution: Contribution, assessment: Assessment) {
  all_banded = assessment.parishes.sum(each => each.contribution.banded)
  page.paragraph(
    "The first share is the target, shared by banded amount among all the parishes: "
      + "{fraction(assessment.policy.target, contribution.banded, all_banded)}."
  )

  first = assessment.first_round
  if first.pool > 0 {
    page.paragraph(
      "In the first round, caps across the diocese left {show(first.pool)} to redistribute. "
        + redistribution(
          contribution,
          first.level,
          contribution.first_round,
          contribution.after_first_round().amount,
        )
    )
  }
}

fn add_relief(edit page: Page, parish: Assessed) {
  relief = parish.standing.payer().relief
  if relief > 0 {
    left = show_percent(Rate(100) - relief)
    page.paragraph(
      "Relief of {show_percent(relief)} leaves {left} of the contribution before relief, rounded down: "
        + "{show(parish.contribution.before_relief())} x {left}."
    )
  }
}

fn add_second_round(edit page: Page, parish: Assessed, second: Round) {
  contribution = parish.contribution
  if second.pool > 0 {
    working: Text = if parish.standing.payer().relief > 0 {
      "A parish that has relief takes none of it."
    } else {
      "It goes to the parishes without relief. "
        + redistribution(contribution, second.level, contribution.second_round, contribution.amount)
    }

    page.paragraph(
      "In the second round, relief across the diocese left {show(second.pool)} to redistribute. "
        + working
    )
  }
}

// The round added `part`, which brought the contribution to `reached`.
fn redistribution(contribution: Contribution, level: Level, part: Money, reached: Money) -> Text {
  if reached == contribution.cap.amount {
    cap = wording.cap_name(contribution.cap.kind)
    if part == 0 { return "This parish is at its {cap}, and can take no more." }
    return "This parish takes only what brings it to its {cap}: {show(reached)} - {show(reached - part)}."
  }

  "Parishes that stayed within their caps shared {show(level.rest)} of it by banded amount: "
    + "{fraction(level.rest, contribution.banded, level.weight)}."
}

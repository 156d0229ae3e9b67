// The finance council's comparison of all the parishes.
import printf
import unicode { Align }
import ./assessment { Assessment }
import ./billing { Assessed }
import ./money { show, show_percent }
import ./page { Page }
import ./spreadsheet
import ./wording

pub fn report(assessment: Assessment) -> Text {
  policy = assessment.policy
  var page = Page(
    "{policy.diocese}: {wording.revised(assessment.billing)}parish assessments for {policy.year}"
  )
  add_summary(edit page, assessment)
  add_changes(edit page, assessment.parishes, policy.year)
  add_sharing(edit page, assessment.parishes)
  if assessment.billing is not :no_balances { add_settling(edit page, assessment.parishes) }

  figures = assessment.parishes.flat_map(each => each.standing.history.figures)
  add_section(
    edit page,
    "Estimated returns",
    figures.filter_map(figure => wording.estimate(figure, policy.estimate_uplift_percent)),
  )
  add_section(edit page, "Hardship relief", assessment.parishes.filter_map(hardship))
  add_section(
    edit page,
    "Mergers",
    assessment.parishes.filter_map(each => wording.mergers(each.standing.family)),
  )
  page.text
}

fn add_summary(edit page: Page, assessment: Assessment) {
  rows: List<List<Text>> = [
    ["Contributions", show(assessment.parishes.sum(each => each.contribution.amount))],
    ["Declared shortfall", show(assessment.shortfall)],
    ["Target", show(assessment.policy.target)],
  ]
  page.columns(rows, [:left, :right])
  if assessment.shortfall > 0 {
    page.paragraph(
      "The target can't be met: every parish that the bands charge is at its cap or has relief."
    )
  }

  funding = assessment.funding
  if funding.added() < funding.lacking {
    page.paragraph(
      "The target is too small for the minimum of {show(assessment.policy.minimum)}: "
        + "the parishes below it lack {show(funding.lacking)}, and only {show(funding.added())} can be added."
    )
  }
}

// Has a row for each parish, and then a total. `figures` adds up the parishes that it's given,
// which are one or all of them.
fn add_table(
  edit page: Page,
  headings: [Text],
  parishes: [Assessed],
  figures: fn([Assessed]) -> List<Text>,
  remark: fn(Assessed) -> Text = no_remark,
) {
  var rows: List<List<Text>> = [["Parish"] + headings]
  for each in parishes { rows.push([name(each)] + figures([each]) + [remark(each)]) }
  totals = figures(parishes)
  rows.push(["Total"] + totals)
  page.columns(rows, [Align.left] + List.filled(totals.size, Align.right))
}

fn no_remark(_parish: Assessed) -> Text { "" }

fn add_changes(edit page: Page, parishes: [Assessed], year: Int) {
  page.heading("Compared with last year")
  add_table(
    edit page,
    ["Average income", "{year - 1}", "{year}", "Change", "Of income", "Notes"],
    parishes,
    change_figures,
    remark: notes,
  )
}

fn change_figures(parishes: [Assessed]) -> List<Text> {
  income = parishes.sum(each => each.standing.history.average)
  before = parishes.sum(each => each.standing.last_year.contribution)
  now = parishes.sum(each => each.contribution.amount)
  change = wording.change(before, now) else "-"
  [show(income), show(before), show(now), change, wording.percentage(now, income) else "-"]
}

fn add_sharing(edit page: Page, parishes: [Assessed]) {
  page.heading("How the target was shared")
  add_table(
    edit page,
    ["First share", "Cut by cap", "Relief", "Redistributed", "Contribution"],
    parishes,
    sharing_figures,
  )
}

fn sharing_figures(parishes: [Assessed]) -> List<Text> {
  [
    show(parishes.sum(each => each.contribution.first_share)),
    show(parishes.sum(each => each.contribution.cut)),
    show(parishes.sum(each => each.contribution.relief)),
    show(parishes.sum(each => each.contribution.rounds_and_minimum())),
    show(parishes.sum(each => each.contribution.amount)),
  ]
}

fn add_settling(edit page: Page, parishes: [Assessed]) {
  page.heading("Settling up")
  add_table(
    edit page,
    ["Brought forward", "Contribution", "Billed", "Carried forward"],
    parishes,
    settling_figures,
  )
  page.paragraph(wording.sign_of_a_balance)
}

fn settling_figures(parishes: [Assessed]) -> List<Text> {
  [
    show(parishes.sum(each => each.brought_forward())),
    show(parishes.sum(each => each.contribution.amount)),
    show(parishes.sum(each => each.bill)),
    show(parishes.sum(each => each.carried_forward())),
  ]
}

fn name(parish: Assessed) -> Text { wording.label(parish.standing.family.head) }

fn notes(parish: Assessed) -> Text {
  Assessed { standing, contribution, bill: _ } = parish
  var found = List<Str>()
  if standing.history.years == 0 {
    found.push("no return due yet")
  } else if contribution.banded == 0 {
    found.push("not charged by the bands")
  } else if contribution.amount == contribution.cap.amount {
    found.push(wording.cap_name(contribution.cap.kind))
  }

  if contribution.for_minimum > 0 { found.push("minimum") }
  if contribution.relief > 0 { found.push("relief") }
  if standing.last_year.relief > 0 { found.push("relief last year") }
  if standing.history.has_loss { found.push("loss") }
  if standing.history.figures.any(figure => figure.is_estimate()) { found.push("ESTIMATED") }
  found.join(", ")
}

fn hardship(parish: Assessed) -> Text? {
  granted = try parish.standing.hardship
  "{name(parish)}, {show_percent(granted.percent)}: {granted.reason}"
}

fn add_section(edit page: Page, title: Str, paragraphs: [Text]) {
  if paragraphs.is_empty() { return }
  page.heading(title)
  for paragraph in paragraphs { page.paragraph(paragraph) }
}

// The same comparison, as the text of comparison.csv.
pub fn as_spreadsheet(assessment: Assessment) -> Text {
  spreadsheet.text(assessment.parishes.map(each => spreadsheet_row(each, assessment.policy.year)))
}

fn spreadsheet_row(parish: Assessed, year: Int) -> spreadsheet.Row {
  Assessed { standing, contribution, bill } = parish
  spreadsheet.Row {
    parish: standing.family.head.id,
    year,
    contribution: contribution.amount,
    relief: contribution.relief,
    name: printf.replace_control_chars(standing.family.head.name),
    average_income: standing.history.average,
    banded_amount: contribution.banded,
    first_share: contribution.first_share,
    cap: contribution.cap.amount,
    cut_by_cap: contribution.cut,
    redistributed: contribution.rounds_and_minimum(),
    last_contribution: standing.last_year.contribution,
    notes: notes(parish),
    brought_forward: parish.brought_forward(),
    billed: bill,
    carried_forward: parish.carried_forward(),
  }
}

// The part of a statement that follows a contribution from the first share, and explains each step.
import ./allocation { Contribution, Round }
import ./assessment { Assessment }
import ./billing { Assessed }
import ./minimum_working
import ./money { Amount, Money, Rate, show, show_percent }
import ./page { Page }
import ./sharing { Level }
import ./wording { fraction }

pub fn add(edit page: Page, parish: Assessed, assessment: Assessment) {
  contribution = parish.contribution
  minimum = assessment.policy.minimum
  page.heading("Contribution")
  add_steps(edit page, parish, minimum)

  if contribution.banded > 0 {
    add_first_round(edit page, contribution, assessment)
    minimum_working.add(edit page, contribution, minimum, assessment.funding)
    add_relief(edit page, parish)
    add_second_round(edit page, parish, assessment.second_round)
  } else {
    // A parish that the bands don't charge has no first share, and no part in either round. So it
    // has something to be relieved of only if the minimum raised it.
    minimum_working.add(edit page, contribution, minimum, assessment.funding)
    if contribution.for_minimum > 0 { add_relief(edit page, parish) }
  }
}

fn add_steps(edit page: Page, parish: Assessed, minimum: Amount) {
  contribution = parish.contribution
  var rows: List<List<Text>> = [["First share", show(contribution.first_share)]]
  if contribution.cut > 0 {
    rows.push(["Cut by the {wording.cap_name(contribution.cap.kind)}", show(-contribution.cut)])
  }

  rows.push(["Redistributed in the first round", show(contribution.first_round)])
  if contribution.for_minimum != 0 {
    rows.push([minimum_title(contribution, minimum), show(contribution.for_minimum)])
  }

  rows.push(["Contribution before relief", show(contribution.before_relief())])
  if parish.standing.hardship is some(granted) {
    rows.push([
      "Hardship relief of {show_percent(granted.percent)}",
      show(-contribution.relief),
      granted.reason,
    ])
  }

  rows.push(["Redistributed in the second round", show(contribution.second_round)])
  rows.push(["Contribution", show(contribution.amount)])
  page.columns(rows, [:left, :right])
}

fn minimum_title(contribution: Contribution, minimum: Amount) -> Text {
  if contribution.for_minimum < 0 {
    "Reduced by others' minimums"
  } else if contribution.before_relief() < minimum {
    "Raised towards the minimum"
  } else {
    "Raised to the minimum"
  }
}

fn add_first_round(edit page: Page, contribution: Contribution, assessment: Assessment) {
  all_banded = assessment.parishes.sum(each => each.contribution.banded)
  page.paragraph(
    "The first share is the target, shared by banded amount among all the parishes: "
      + "{fraction(assessment.policy.target, contribution.banded, all_banded)}."
  )

  first = assessment.first_round
  if first.pool > 0 {
    page.paragraph(
      "In the first round, caps across the diocese left {show(first.pool)} to redistribute. "
        + redistribution(
          contribution,
          first.level,
          contribution.first_round,
          contribution.after_first_round().amount,
        )
    )
  }
}

fn add_relief(edit page: Page, parish: Assessed) {
  relief = parish.standing.payer().relief
  if relief > 0 {
    left = show_percent(Rate(100) - relief)
    page.paragraph(
      "Relief of {show_percent(relief)} leaves {left} of the contribution before relief, rounded down: "
        + "{show(parish.contribution.before_relief())} x {left}."
    )
  }
}

fn add_second_round(edit page: Page, parish: Assessed, second: Round) {
  contribution = parish.contribution
  if second.pool > 0 {
    working: Text = if parish.standing.payer().relief > 0 {
      "A parish that has relief takes none of it."
    } else {
      "It goes to the parishes without relief. "
        + redistribution(contribution, second.level, contribution.second_round, contribution.amount)
    }

    page.paragraph(
      "In the second round, relief across the diocese left {show(second.pool)} to redistribute. "
        + working
    )
  }
}

// The round added `part`, which brought the contribution to `reached`.
fn redistribution(contribution: Contribution, level: Level, part: Money, reached: Money) -> Text {
  if reached == contribution.cap.amount {
    cap = wording.cap_name(contribution.cap.kind)
    if part == 0 { return "This parish is at its {cap}, and can take no more." }
    return "This parish takes only what brings it to its {cap}: {show(reached)} - {show(reached - part)}."
  }

  "Parishes that stayed within their caps shared {show(level.rest)} of it by banded amount: "
    + "{fraction(level.rest, contribution.banded, level.weight)}."
}

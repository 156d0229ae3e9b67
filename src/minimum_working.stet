// The part of a statement that shows what the minimum added to a contribution, or took off it.
import ./allocation { Contribution }
import ./minimum { Funding }
import ./money { Amount, show }
import ./page { Page }
import ./wording { fraction }

// A parish that stood below the minimum is told about it, even if it couldn't be raised.
pub fn add(edit page: Page, contribution: Contribution, minimum: Amount, funding: Funding) {
  if contribution.after_first_round().amount < minimum {
    page.paragraph(raising(contribution, minimum, funding))
  } else if contribution.for_minimum < 0 {
    page.paragraph(reducing(contribution, minimum, funding))
  }
}

fn raising(contribution: Contribution, minimum: Amount, funding: Funding) -> Text {
  stood = contribution.after_first_round()
  lacking = stood.lacking(minimum)
  cap = wording.cap_name(contribution.cap.kind)
  var text = "The minimum contribution is {show(minimum)}. "
  if lacking == 0 {
    return "{text}This parish is at its {cap}, so it isn't raised."
  }

  text += if stood.cap < minimum {
    "No parish is raised above its cap, so this one lacks only what brings it to its {cap}: "
  } else {
    "After the first round, this parish lacks the difference: "
  }

  text += "{show(stood.amount + lacking)} - {show(stood.amount)} = {show(lacking)}."
  if funding.added() < funding.lacking {
    text += " The target is too small to raise every parish that far, so the {show(funding.added())} "
      + "that can be added is shared by what each lacks: {fraction(funding.added(), lacking, funding.lacking)}."
  }

  text
}

fn reducing(contribution: Contribution, minimum: Amount, funding: Funding) -> Text {
  stood = contribution.after_first_round()
  spare = stood.spare(minimum)
  var text = "The minimum contribution is {show(minimum)}, "
    + "and {show(funding.added())} was added to the parishes below it. "
  if funding.made_up() > 0 {
    text += "Of that, {show(funding.made_up())} makes up what the first round couldn't place. "
  }

  "{text}After the first round, this parish stood above the minimum by "
    + "{show(stood.amount)} - {show(minimum)} = {show(spare)}. "
    + "The parishes above it share a reduction of {show(funding.taken_off())}, by how far above it each stood: "
    + "{fraction(funding.taken_off(), spare, funding.spare)}."
}

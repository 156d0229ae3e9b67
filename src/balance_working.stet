// The part of a statement that follows a parish's balance, and says why any of it waits.
import ./billing { Assessed, Billing }
import ./money { Money, show }
import ./page { Page }
import ./settlement { Sides }
import ./standings { Diocese }
import ./wording { fraction }

pub fn add(edit page: Page, diocese: Diocese, parish: Assessed, billing: Billing) {
  working: Text = match billing {
    :no_balances => return
    :settled(sides) => settling(parish, sides)
    :issued => revising(parish)
  }

  page.heading("Settling up")
  page.columns(rows(diocese, parish), [:left, :right])
  page.paragraph(wording.sign_of_a_balance)
  page.paragraph("{working} {outcome(parish, diocese.policy.year + 1)}")
}

fn rows(diocese: Diocese, parish: Assessed) -> List<List<Text>> {
  var found = List<List<Text>>()
  family = parish.standing.family
  holders = family.members.filter(member => diocese.balance(member.id) != 0)
  if holders.any(member => member.id != family.head.id) {
    for member in holders {
      found.push(["Balance of {member.id}", show(diocese.balance(member.id))])
    }
  }

  found.push(["Brought forward", show(parish.brought_forward())])
  found.push(["Plus the contribution", show(parish.contribution.amount)])
  found.push(["Less the bill", show(parish.bill)])
  found.push(["Carried forward", show(parish.carried_forward())])
  found
}

fn settling(parish: Assessed, sides: Sides) -> Text {
  if parish.brought_forward() > 0 { return paying(parish, sides) }
  if parish.brought_forward() < 0 { return taking(parish, sides) }
  "The parish has no balance to settle."
}

fn paying(parish: Assessed, sides: Sides) -> Text {
  position = parish.position()
  var text = "The parish owes {show(position.balance)}. "
  if position.has_relief {
    return "{text}It has relief, so it pays none of that this year."
  }

  if position.can_pay() < position.balance {
    cap = wording.cap_name(parish.contribution.cap.kind)
    text += "Its {cap} leaves room for {show(position.can_pay())} of that: "
      + "{show(position.cap)} - {show(position.contribution)}. "
  }

  if position.can_pay() > 0 and sides.can_take < sides.can_pay {
    text += "Parishes that owe pay only what others can take, which is {show(sides.can_take)}, "
      + "shared by what each could pay: {fraction(sides.can_take, position.can_pay(), sides.can_pay)}. "
  }

  "{text}So {show(parish.bill - position.contribution)} is added to its bill."
}

fn taking(parish: Assessed, sides: Sides) -> Text {
  position = parish.position()
  var text = "The parish is owed {show(-position.balance)}. "
  if position.can_take() < -position.balance {
    text += "A bill can't be below zero, so it can take no more than its contribution. "
  }

  if position.can_take() > 0 and sides.can_pay < sides.can_take {
    text += "Parishes that are owed take only what others can pay, which is {show(sides.can_pay)}, "
      + "shared by what each could take: {fraction(sides.can_pay, position.can_take(), sides.can_take)}. "
  }

  "{text}So {show(position.contribution - parish.bill)} is taken off its bill."
}

fn revising(parish: Assessed) -> Text {
  cap = parish.contribution.cap
  though: Text = if parish.bill > cap.amount {
    ", though the {wording.cap_name(cap.kind)} is now {show(cap.amount)}"
  } else {
    ""
  }

  "The bill stands as it was issued{though}, so any difference waits for the next one."
}

fn outcome(parish: Assessed, next_year: Int) -> Text {
  left = parish.carried_forward()
  if left == 0 { return "Nothing is carried forward." }
  "The {show(left.abs())} that the parish {if left > 0 { "owes" } else { "is owed" }} is carried forward to {next_year}."
}

fn entry(amount: SignedAmount, treatment: Treatment) -> Entry {
  Entry { account: "", amount, treatment }
}

fn assessable(entries: [Entry]) -> Amount {
  exemptions = Map.of_pairs([
    (Category.grants, Exemption { percent: 100 }),
    (Category.bequests, Exemption { first: 1_000, percent: 25 }),
  ])
  assess(entries, exemptions).assessable
}

const offertory = entry(500, :income(:offertory))

test "only the parish's own income counts" {
  expect assessable([offertory, entry(-20, :income(:offertory)), entry(70, :income(:rents))]) == 550
  expect assessable([offertory, entry(300, each(Treatment.passed_on, Treatment.not_income))]) == 500
  expect assessable([offertory, entry(120, :passed_on_from(:offertory))]) == 380
}

test "an exemption applies to its category's total" {
  expect assessable([offertory, entry(9_000, :income(:grants))]) == 500
  expect assessable([entry(700, :income(:bequests))]) == 0
  expect assessable([entry(700, :income(:bequests)), entry(700, :income(:bequests))]) == 300
}

test "a loss in one category doesn't reduce another" {
  expect assessable([offertory, entry(-200, :income(:investments))]) == 500
}

test "any category but offertory and donations may make a loss of any size" {
  category = each(Category.all.filter(each => each is not :offertory | :donations))
  expect assessable([offertory, entry(each(-500.01, -999_999_999_500), :income(category))]) == 500
}

test "a loss needs receipts beside it, even if they're all exempt or passed on" {
  loss = entry(-900, :income(:rents))
  expect assessable([loss, entry(0.01, :income(:grants))]) == 0
  expect assessable([loss, offertory, entry(500, :passed_on_from(:offertory))]) == 0
  expect assessable([
    loss,
    entry(500, each(Treatment.passed_on, :not_income, :income(:rents))),
  ]) fails :only_losses
}

test "a return that would wrongly pass for zero is refused" {
  expect assessable([]) fails :no_income
  expect assessable([entry(300, :passed_on)]) fails :no_income
  expect assessable([entry(-500, :income(:offertory))]) fails :wrong_sign(:offertory)
}

test "offertory and donations may each have refunds, but can't be below zero" {
  (category, other) = each((Category.offertory, Category.donations), (:donations, :offertory))
  lines: List<Entry> = [entry(20, :income(category)), entry(500, :income(other))]
  expect assessable(lines + [entry(-20, :income(category))]) == 500
  expect assessable(lines + [entry(-20.01, :income(category))]) fails :wrong_sign(named)
    and named == category
}

test "what's passed on from a category has to have been in it" {
  paid = entry(each(-0.01, 500.01), :passed_on_from(:offertory))
  expect assessable([offertory, paid]) fails :passed_on_out_of_range(:offertory)
  expect assessable([offertory, entry(500, :passed_on_from(:offertory))]) == 0
}

test "a return that's too large to add up is refused" {
  expect assessable(
    List.filled(100_000, entry(1_000_000_000_000, :income(:other)))
  ) fails :too_large
}

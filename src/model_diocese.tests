// Random dioceses, as the files of a folder, and a plain model of README.md that says what their
// reports should hold. It uses none of the program's code, and its amounts are in cents.
import random

// `plate` includes `paid_on`, which went to a charity. So did `mission`, which has its own account.
data Filed { plate: Int, paid_on: Int, mission: Int, bequest: Int, loss: Int }

pub data ModelParish {
  id: Text,
  first_year: Int,
  last_year: Int = 9999,
  into: Text = "",
  filed: Map<Int, Filed> = Map(),
  office: Map<Int, Int> = Map(),
  last_contribution: Int = 0,
  last_relief: Int = 0,
  relief_percent: Int = 0,
  balance: Int = 0,
}

pub data ModelDiocese { target: Int, minimum: Int, parishes: List<ModelParish> }

pub fn ModelParish.is_open(self, year: Int) -> Bool { @first_year <= year <= @last_year }

// A parish may merge into any that's made before it. Each has something on file for its first year,
// so that no return is beyond estimating.
pub fn ModelDiocese.new(seed: u64) -> ModelDiocese {
  var rng = random.new(seed), parishes = List<ModelParish>()
  for index in 0..1 + rng.below(7) {
    var parish = ModelParish { id: "p{9 - index}", first_year: max(2017 + rng.below(12), 2022) }
    last_year = 2022 + rng.below(8)
    if parishes.get(rng.below(index + 1)) is some(heir)
        and heir.is_open(last_year + 1)
        and parish.is_open(last_year) {
      (parish.last_year, parish.into) = (last_year, heir.id)
    }

    for year in parish.first_year..=min(parish.last_year, 2025) {
      if rng.below(4) == 0 { parish.office[year] = 1 + rng.below(30_000_000) }
      if rng.below(3) == 0 and (year > parish.first_year or parish.office.has(year)) { continue }
      paid_on = rng.below(900_000)
      parish.filed[year] = Filed {
        plate: paid_on + 1 + rng.below(30_000_000),
        paid_on,
        mission: rng.below(900_000),
        bequest: rng.below(3_000_000),
        loss: if rng.below(6) == 0 { rng.below(60_000_000) } else { 0 },
      }
    }

    if parish.is_open(2026) and rng.below(5) > 0 {
      (parish.last_contribution, parish.last_relief) =
        (rng.below(3_000_000), rng.below(2) * rng.below(500_000))
    }

    if parish.is_open(2027) and rng.below(4) == 0 { parish.relief_percent = 1 + rng.below(100) }
    parishes.push(parish)
  }

  target = rng.below(1_500_000 * parishes.size)
  largest = [0, 3, 200_000, 3_000_000][rng.below(4)]
  for edit parish in parishes {
    if parish.is_open(2026) and rng.below(5) > 0 {
      parish.balance = rng.below(2 * largest + 1) - largest
    }
  }

  minimum = if rng.below(3) == 0 { 0 } else { rng.below(1_200_000) }
  ModelDiocese { target, minimum, parishes }
}

pub fn dollars(cents: Int) -> Text {
  if cents < 0 { "-{dollars(-cents)}" } else { "{cents / 100}.{(cents % 100).zero_pad(2)}" }
}

pub fn ModelDiocese.files(self) -> Map<Text, Text> {
  var files = Map<Text, Text>()
  files["policy.json"] = `{"diocese": "D", "year": 2027, "target": `
    + dollars(@target)
    + `, "minimum": `
    + dollars(@minimum)
    + `, "average": {"from": 2023, "to": 2025}, "estimate_uplift_percent": 4,`
    + `"bands": [{"above": 20000, "percent": 5}, {"above": 150000, "percent": 9}],`
    + `"caps": {"percent_of_income": 11, "increase_percent": 8, "maximum": 25000},`
    + `"exemptions": {"bequests": {"first": 10000, "percent": 75}}}`
  files["returns/.keep"] = ""
  var chart = "parish,account,category,sign\n,Plate,offertory,\n,Bequest,bequests,\n"
    + ",Mission,passed_on,\n,Paid on,passed_on from offertory,\n,Shares,investments,\n"
  var register = "parish,name,first_year,last_year,merged_into\n"
  var contributions = "parish,year,contribution,relief,carried_forward\n"
  var relief = "parish,year,percent,reason\n"
  var estimates = "parish,year,assessable_income,reason\n"
  for index, parish in @parishes {
    id = parish.id
    merger = if parish.into == "" { "," } else { "{parish.last_year},{parish.into}" }
    register.add("{id},Parish,{parish.first_year},{merger}\n")
    contributions.add("{id},2025,1,1,1\n")
    if parish.is_open(2026) {
      contributions.add(
        "{id},2026,{dollars(parish.last_contribution)},{dollars(parish.last_relief)},{dollars(parish.balance)}\n"
      )
    }

    relief.add("{id},2026,99,Last year's\n")
    if parish.relief_percent > 0 { relief.add("{id},2027,{parish.relief_percent},Flood\n") }
    for year, cents in parish.office { estimates.add("{id},{year},{dollars(cents)},Bank\n") }

    // Every second parish books its offertory as a credit.
    minus = if index % 2 == 0 { "-" } else { "" }
    if index % 2 == 0 { chart.add("{id},Plate,offertory,reversed\n") }
    for year, filed in parish.filed {
      files["returns/{year}/{id}.csv"] = "account,amount\nPlate,{minus}{dollars(filed.plate)}\n"
        + "Paid on,{dollars(filed.paid_on)}\nMission,{dollars(filed.mission)}\n"
        + "Bequest,{dollars(filed.bequest)}\nShares,-{dollars(filed.loss)}\n"
    }
  }

  files["accounts.csv"] = chart
  files["parishes.csv"] = register
  files["contributions.csv"] = contributions
  files["relief.csv"] = relief
  files["estimates.csv"] = estimates
  files
}

// A parish's income in `then`, raised by 4% for each year until `year`.
fn ModelDiocese.income(self, parish: ModelParish, then: Int, year: Int) -> Int {
  filed =
    parish.filed.get(then).map(it => it.plate - it.paid_on + max(it.bequest - 1_000_000, 0) / 4)
  if (filed else parish.office.get(then)) is some(cents) {
    return cents + cents * 4 / 100 * (year - then)
  }

  @parishes
    .filter(each => each.id == parish.id or (each.into == parish.id and each.last_year == then - 1))
    .sum(each => @income(each, then - 1, year))
}

fn ModelDiocese.family(self, head: ModelParish) -> List<ModelParish> {
  joined = @parishes.filter(each => each.into == head.id and each.last_year < 2027)
  [head] + joined.flat_map(each => @family(each))
}

// The parish that this one is part of in `year`.
pub fn ModelDiocese.heir(self, id: Str, year: Int) -> Text {
  merged = @parishes.first_where(each => each.id == id and each.last_year < year) else return id
  @heir(merged.into, year)
}

pub data Expected {
  id: Text,
  average: Int,
  banded: Int,
  cap: Int,
  last_contribution: Int,
  relief_percent: Int,
  estimated: List<(Text, Int)>,
  has_loss: Bool,
  balance: Int,
}

fn ModelDiocese.expected_of(self, head: ModelParish) -> Expected {
  family = @family(head)
  var total = 0, years = 0, estimated = List<(Text, Int)>()
  for year in 2023..=2025 {
    open = family.filter(each => each.is_open(year))
    if not open.is_empty() { years += 1 }
    for each in open {
      total += @income(each, year, year)
      if not each.filed.has(year) { estimated.push((each.id, year)) }
    }
  }

  average = total / max(years, 1)
  banded = (average.clamp(2_000_000, 15_000_000) - 2_000_000) * 5 / 100
    + max(average - 15_000_000, 0) * 9 / 100
  before = family.sum(each => each.last_contribution + each.last_relief)
  var cap = min(average * 11 / 100, 2_500_000)
  if before > 0 { cap = min(cap, before * 108 / 100) }
  Expected {
    id: head.id,
    average,
    banded,
    cap,
    last_contribution: family.sum(each => each.last_contribution),
    relief_percent: head.relief_percent,
    estimated,
    has_loss: family.any(each => each.filed.any((year, filed) => year >= 2023 and filed.loss > 0)),
    balance: family.sum(each => each.balance),
  }
}

pub fn ModelDiocese.expected(self) -> List<Expected> {
  @parishes
    .filter(each => each.is_open(2027))
    .map(head => @expected_of(head))
    .sorted_by(each => each.id[..])
}

// Shares a sum by weight, and starts again without any whose part is more than their room. Each odd
// cent goes to whoever is furthest behind.
fn share(sum: Int, weights: [Int], rooms: [Int]) -> List<Int> {
  all = weights.sum()
  if all == 0 { return List.filled(weights.size, 0) }

  is_full = List.filled_by(weights.size, i => sum * weights[i] > rooms[i] * all)
  if is_full.has(true) {
    taken = List.filled_by(weights.size, i => if is_full[i] { rooms[i] } else { 0 })
    others = List.filled_by(weights.size, i => if is_full[i] { 0 } else { weights[i] })
    rest = share(sum - taken.sum(), others, rooms)
    return List.filled_by(weights.size, i => taken[i] + rest[i])
  }

  var parts = weights.map(weight => sum * weight / all)
  while parts.sum() < sum {
    ahead = List.filled_by(parts.size, i => parts[i] * all - sum * weights[i])
    parts[ahead.find_min_by(amount => amount) else panic("somebody has weight")] += 1
  }

  parts
}

pub data Steps {
  first_share: Int,
  cut: Int,
  first_round: Int = 0,
  raised: Int = 0,
  reduced: Int = 0,
  relief: Int = 0,
  second_round: Int = 0,
}

pub fn Steps.before_relief(self) -> Int { @first_share - @cut + @first_round + @raised - @reduced }

pub fn Steps.contribution(self) -> Int { @before_relief() - @relief + @second_round }

fn rooms_left(parishes: [Expected], steps: [Steps]) -> List<Int> {
  List.filled_by(parishes.size, i => parishes[i].cap - steps[i].contribution())
}

fn apply_minimum(target: Int, minimum: Int, parishes: [Expected], edit steps: List<Steps>) {
  below =
    List.filled_by(steps.size, i => max(min(minimum, parishes[i].cap) - steps[i].contribution(), 0))
  above = steps.map(each => max(each.contribution() - minimum, 0))
  available = target - steps.sum(each => min(each.contribution(), minimum))
  for i, part in share(available, below, below) { steps[i].raised = part }

  excess = max(steps.sum(each => each.contribution()) - target, 0)
  for i, part in share(excess, above, above) { steps[i].reduced = part }
}

pub fn expected_steps(target: Int, minimum: Int, parishes: [Expected]) -> List<Steps> {
  banded = parishes.map(each => each.banded)
  var steps = List<Steps>()
  for i, first_share in share(target, banded, List.filled(parishes.size, target)) {
    steps.push(Steps { first_share, cut: max(first_share - parishes[i].cap, 0) })
  }

  for i, part in share(steps.sum(each => each.cut), banded, rooms_left(parishes, steps)) {
    steps[i].first_round = part
  }

  apply_minimum(target, minimum, parishes, edit steps)
  for i, parish in parishes {
    steps[i].relief = (steps[i].contribution() * parish.relief_percent).ceil_div(100)
  }

  unrelieved = parishes.map(each => if each.relief_percent == 0 { each.banded } else { 0 })
  for i, part in share(steps.sum(each => each.relief), unrelieved, rooms_left(parishes, steps)) {
    steps[i].second_round = part
  }

  steps
}

pub fn expected_bills(parishes: [Expected], steps: [Steps]) -> List<Int> {
  var paid = List.filled(parishes.size, 0), taken = List.filled(parishes.size, 0)
  for i, parish in parishes {
    if parish.balance < 0 {
      taken[i] = min(-parish.balance, steps[i].contribution())
    } else if parish.relief_percent == 0 {
      paid[i] = min(parish.balance, parish.cap - steps[i].contribution())
    }
  }

  if paid.sum() < taken.sum() {
    taken = share(paid.sum(), taken, taken)
  } else {
    paid = share(taken.sum(), paid, paid)
  }

  List.filled_by(parishes.size, i => steps[i].contribution() + paid[i] - taken[i])
}

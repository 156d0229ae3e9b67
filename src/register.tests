fn parish(id: ParishId, first_year: Year? = none) -> Parish { Parish { id, name: id, first_year } }

fn merged(id: ParishId, last_year: Year, into: ParishId) -> Parish {
  Parish { id, name: id, merger: Merger { last_year, into } }
}

fn Register.outline(self, year: Year) -> Text {
  @families(year).map(family => family.members.map(each => Text(each.id)).join("+")).join(" ")
}

test "a family follows every merger up to the year" {
  register =
    Register([parish("c", 2025), merged("b", 2024, "c"), merged("a", 2022, "b"), parish("d")])
  expect register.outline(2022) == "a b d"
  expect register.outline(2023) == "b+a d"
  expect register.outline(2025) == "c+a+b d"
}

test "a parish that hasn't opened yet is in no family, even if it's to merge" {
  later = Parish { ..merged("b", 2026, "a"), first_year: 2025 }
  register = Register([parish("a"), later])
  expect register.outline(2024) == "a"
  expect register.outline(each(2025, 2026)) == "a b"
  expect register.outline(2027) == "a+b"
}

test "a register that contradicts itself is refused" {
  expect Register([parish("a"), parish("a")]) fails Flawed { flaw: :repeated, .. }
  expect Register([merged("a", 2022, "b")]) fails Flawed { flaw: :unknown_successor, .. }
  expect Register([
    Parish { ..merged("a", 2022, "b"), first_year: 2023 },
    parish("b"),
  ]) fails Flawed { flaw: :ends_before_start, .. }
}

test "a cycle of mergers, or a year that nobody answers for, is refused" {
  successor = each(merged("b", 2022, "a"), merged("b", 2024, "a"), parish("b", 2024))
  expect Register([merged("a", 2022, "b"), successor]) fails Flawed {
    flaw: :successor_not_open,
    ..,
  }

  expect Register([merged("a", 2022, "a")]) fails Flawed { flaw: :successor_not_open, .. }
}

// Each parish may merge into any that's earlier in the list, since those last longer.
test "every parish is in exactly one family" (successors: List<u8?>, years_back: u8) {
  var listed: List<Parish> = [parish("p0")]
  for successor in successors {
    id = "p{listed.size}"
    listed.push(match successor {
      some(n) => merged(id, 9000 - listed.size, "p{Int(n) % listed.size}")
      none => parish(id)
    })
  }

  members = Register(listed).families(9000 - Int(years_back)).flat_map(family => family.members)
  expect members.map(each => each.id).sorted() == listed.map(each => each.id).sorted()
}

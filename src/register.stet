// The diocese's parishes, past and present, and the mergers between them.

pub type Year = Int where 1000 <= it <= 9999

// An id names files, so it has to mean the same on a disk that ignores case.
pub type ParishId = Text
  where is_id(it), "must be lower-case letters, digits and inner hyphens, such as st-anne"

fn is_id(text: Str) -> Bool {
  not text.is_empty()
    and not text.starts_with("-")
    and not text.ends_with("-")
    and text.bytes.all(byte => byte is 'a'..='z' | '0'..='9' | '-')
}

// `last_year` is the last for which the parish owes a return of its own.
pub data Merger { last_year: Year, into: ParishId }

pub data Parish { id: ParishId, name: Text, first_year: Year? = none, merger: Merger? = none }

// A parish owes a return for each year in which it's open.
pub fn Parish.is_open(self, year: Int) -> Bool {
  claim result == ((@first_year else year) <= year <= (@merger?.last_year else year))

  if @first_year is some(first) and year < first { return false }
  if @merger is some(merger) and year > merger.last_year { return false }
  true
}

pub fn Parish.has_merged(self, year: Int) -> Bool {
  @merger is some(merger) and merger.last_year < year
}

// A parish that's assessed, and all those whose history it carries, starting with itself.
pub data Family { head: Parish, members: List<Parish> }

// The parishes are in order of id, so that the order of a file's rows can't move an odd cent.
pub type Register {
  pub readonly parishes: Map<ParishId, Parish>,
  absorbed: Map<(ParishId, Year), List<ParishId>>,  // who merged into a parish at the end of a year
}
  claim every id, parish in @parishes { parish.id == id and is_succeeded(parish, @parishes) }
  claim every id: ParishId {
    every year: Year {
      (@absorbed.get((id, year)) else []) == merging(@parishes.values(), id, year)
    }
  }

// The ids of those that merge into `id` at the end of `year`.
spec fn merging(parishes: [Parish], id: ParishId, year: Year) -> [ParishId] {
  parishes
    .filter(
      parish => parish.merger is some(merger) and merger.into == id and merger.last_year == year
    )
    .map(parish => parish.id)
}

// A parish that merges was open until then, and its successor is open in the next year.
spec fn is_succeeded(parish: Parish, parishes: Map<ParishId, Parish>) -> Bool {
  merger = parish.merger else return true
  parish.is_open(merger.last_year)
    and parishes.get(merger.into) is some(successor)
    and successor.is_open(merger.last_year + 1)
}

pub table Flaw       | message: Str {
  repeated           | "is listed more than once"
  ends_before_start  | "has a last_year before its first_year"
  unknown_successor  | "merged into a parish that isn't listed"
  successor_not_open | "has to merge into a parish that's open in the year after its last_year"
}

pub data Flawed { parish: ParishId, flaw: Flaw }

pub fn Register.new(listed: [Parish]) -> Register {
  claim if succeeds { is_permutation(result.parishes.values(), listed) }

  var parishes = Map<ParishId, Parish>()
  sorted = listed.sorted_by(each => each.id[..])
  for at, parish in sorted {
    invariant parishes.values() == sorted[..at]
    invariant every id, each in parishes { each.id == id }

    if parishes.has(parish.id) { fail Flawed { parish: parish.id, flaw: :repeated } }
    parishes[parish.id] = parish
  }

  var absorbed = Map<(ParishId, Year), List<ParishId>>()
  for at, parish in sorted {
    invariant every each in sorted[..at] { is_succeeded(each, parishes) }
    invariant every id: ParishId {
      every year: Year {
        (absorbed.get((id, year)) else []) == merging(sorted[..at], id, year)
      }
    }

    if merger_flaw(parish, parishes) is some(flaw) { fail Flawed { parish: parish.id, flaw } }
    merger = parish.merger else continue
    absorbed.get_or_insert((merger.into, merger.last_year), []).push(parish.id)
  }

  Register { parishes, absorbed }
}

// A successor has to outlast the parish, which rules out both a gap in the years and a cycle.
fn merger_flaw(parish: Parish, parishes: Map<ParishId, Parish>) -> Flaw? {
  merger = try parish.merger
  if not parish.is_open(merger.last_year) { return :ends_before_start }
  successor = parishes.get(merger.into) else return :unknown_successor
  if successor.is_open(merger.last_year + 1) { none } else { :successor_not_open }
}

// The id of the parish that this one is part of in `year`, after any number of mergers.
pub spec fn Register.part_of(self, parish: Parish, year: Year) -> ParishId {
  decreases max(year - (parish.merger?.last_year else year), 0)

  // Whatever has opened by then is part of a parish that's open, so its income isn't lost.
  claim if @parishes.get(parish.id) == parish and (parish.first_year else year) <= year {
    @parishes.get(result) is some(heir) and heir.is_open(year)
  }

  if parish.merger is some(merger)
      and merger.last_year < year
      and @parishes.get(merger.into) is some(successor)
      and successor.is_open(merger.last_year + 1) {
    @part_of(successor, year)
  } else {
    parish.id
  }
}

fn Register.heir(self, parish: Parish, year: Year) -> ParishId {
  proved require is_succeeded(parish, @parishes)
  claim result == @part_of(parish, year)

  merger = parish.merger else return parish.id
  if merger.last_year >= year { return parish.id }
  @heir(@parishes.get(merger.into) else panic("every successor is in the register"), year)
}

spec fn Register.has_joined(self, parish: Parish, head: ParishId, year: Year) -> Bool {
  parish.has_merged(year) and @part_of(parish, year) == head
}

// The parishes whose history `head` carries in `year`: itself, and then all that merged into it.
pub spec fn Register.members(self, head: Parish, year: Year) -> [Parish] {
  [head] + @parishes.values().filter(parish => @has_joined(parish, head.id, year))
}

// One family for each parish that's open in `year`.
pub fn Register.families(self, year: Year) -> List<Family> {
  claim result.map(family => family.head)
    == @parishes.values().filter(parish => parish.is_open(year))
  claim every family in result { family.members == @members(family.head, year) }

  listed = @parishes.values()
  var joined = Map<ParishId, List<Parish>>()
  for at, parish in listed {
    invariant every head: ParishId {
      (joined.get(head) else []) == listed[..at].filter(each => @has_joined(each, head, year))
    }

    if parish.has_merged(year) { joined.get_or_insert(@heir(parish, year), []).push(parish) }
  }

  var families = List<Family>()
  for at, head in listed {
    invariant families.map(family => family.head)
      == listed[..at].filter(parish => parish.is_open(year))
    invariant every family in families { family.members == @members(family.head, year) }

    if head.is_open(year) {
      families.push(Family { head, members: [head] + (joined.get(head.id) else []) })
    }
  }

  families
}

// A parish is in the family of the one that it's now part of, once, and in no other.
pub proof fn is_in_one_family(register: Register, parish: Parish, head: Parish, year: Year) {
  require register.parishes.get(parish.id) == parish
  require register.parishes.get(head.id) == head and head.is_open(year)
  claim every member in register.members(head, year) { register.parishes.get(member.id) == member }
  claim register.members(head, year).count(member => member.id == parish.id)
    == if register.part_of(parish, year) == head.id { 1 } else { 0 }
}

// No two parishes share an id, so a sum that picks out one id has just one term.
pub proof fn only_one_has_an_id(register: Register, one: Parish, value: fn(Parish) -> Int) {
  require register.parishes.get(one.id) == one
  require every parish in register.parishes.values() { parish.id == one.id or value(parish) == 0 }
  claim register.parishes.values().sum(value) == value(one)

  prove register.parishes.values().has(one)
}

// A sum over a family is the sum over all the parishes that are now part of its head.
pub proof fn family_adds_up(
  register: Register,
  head: Parish,
  year: Year,
  value: fn(Parish) -> Int,
) {
  require register.parishes.get(head.id) == head and head.is_open(year)
  claim register.members(head, year).sum(value)
    == register.parishes.values()
      .sum(parish => if register.part_of(parish, year) == head.id { value(parish) } else { 0 })

  all = register.parishes.values()
  prove every parish in all {
    (register.part_of(parish, year) == head.id)
        == (parish.id == head.id or register.has_joined(parish, head.id, year))
      and not (parish.id == head.id and register.has_joined(parish, head.id, year))
  }

  prove all.sum(parish => if register.part_of(parish, year) == head.id { value(parish) } else { 0 })
    == all.sum(parish => if parish.id == head.id { value(parish) } else { 0 })
      + all.sum(parish => if register.has_joined(parish, head.id, year) {
        value(parish)
      } else {
        0
      })

  filter_sum(
    register.parishes.values(),
    parish => register.has_joined(parish, head.id, year),
    value,
  )
  only_one_has_an_id(register, head, parish => if parish.id == head.id { value(parish) } else { 0 })
}

// The parishes of `year` that make up this one in the year after: itself, if it was open by then,
// and any that merged into it.
pub spec fn Register.made_from(self, id: ParishId, year: Year) -> [ParishId] {
  others = merging(@parishes.values(), id, year)
  if @parishes.get(id) is some(parish) and parish.is_open(year) { [id] + others } else { others }
}

pub fn Register.forerunners(self, id: ParishId, year: Year) -> List<ParishId> {
  claim result == @made_from(id, year)

  absorbed: List<ParishId> = @absorbed.get((id, year)) else []
  if @parishes.get(id) is some(parish) and parish.is_open(year) {
    [id] + absorbed
  } else {
    absorbed
  }
}

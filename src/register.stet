// The diocese's parishes, past and present, and the mergers between them.

pub type Year = Int where 1000 <= it <= 9999

// An id names files, so it has to mean the same on a disk that ignores case.
pub type ParishId = Text
  where is_id(it), "must be lower-case letters, digits and inner hyphens, such as st-anne"

fn is_id(text: Str) -> Bool {
  not text.is_empty()
    and not text.starts_with("-")
    and not text.ends_with("-")
    and text.bytes.all(byte => byte is 'a'..='z' | '0'..='9' | '-')
}

// `last_year` is the last for which the parish owes a return of its own.
pub data Merger { last_year: Year, into: ParishId }

pub data Parish { id: ParishId, name: Text, first_year: Year? = none, merger: Merger? = none }

// A parish owes a return for each year in which it's open.
pub fn Parish.is_open(self, year: Int) -> Bool {
  if @first_year is some(first) and year < first { return false }
  if @merger is some(merger) and year > merger.last_year { return false }
  true
}

// A parish that's assessed, and all those whose history it carries, starting with itself.
pub data Family { head: Parish, members: List<Parish> }

// The parishes are in order of id, so that the order of a file's rows can't move an odd cent.
pub type Register {
  pub readonly parishes: Map<ParishId, Parish>,
  absorbed: Map<(ParishId, Year), List<ParishId>>,  // who merged into a parish at the end of a year
}

pub table Flaw       | message: Str {
  repeated           | "is listed more than once"
  ends_before_start  | "has a last_year before its first_year"
  unknown_successor  | "merged into a parish that isn't listed"
  successor_not_open | "has to merge into a parish that's open in the year after its last_year"
}

pub data Flawed { parish: ParishId, flaw: Flaw }

pub fn Register.new(listed: [Parish]) -> Register {
  var parishes = Map<ParishId, Parish>()
  for parish in listed.sorted_by(each => each.id[..]) {
    if parishes.has(parish.id) { fail Flawed { parish: parish.id, flaw: :repeated } }
    parishes[parish.id] = parish
  }

  var absorbed = Map<(ParishId, Year), List<ParishId>>()
  for id, parish in parishes {
    if merger_flaw(parish, parishes) is some(flaw) { fail Flawed { parish: id, flaw } }
    merger = parish.merger else continue
    absorbed.get_or_insert((merger.into, merger.last_year), []).push(id)
  }

  Register { parishes, absorbed }
}

// A successor has to outlast the parish, which rules out both a gap in the years and a cycle.
fn merger_flaw(parish: Parish, parishes: Map<ParishId, Parish>) -> Flaw? {
  merger = try parish.merger
  if not parish.is_open(merger.last_year) { return :ends_before_start }
  successor = parishes.get(merger.into) else return :unknown_successor
  if successor.is_open(merger.last_year + 1) { none } else { :successor_not_open }
}

// The parish that this one is part of in `year`, after any number of mergers.
fn Register.heir(self, parish: Parish, year: Year) -> ParishId {
  merger = parish.merger else return parish.id
  if merger.last_year >= year { return parish.id }
  @heir(@parishes.get(merger.into) else panic("every successor is in the register"), year)
}

// One family for each parish that's open in `year`.
pub fn Register.families(self, year: Year) -> List<Family> {
  var families = Map<ParishId, Family>()
  for id, parish in @parishes {
    if parish.is_open(year) { families[id] = Family { head: parish, members: [parish] } }
  }

  for id, parish in @parishes {
    heir = @heir(parish, year)
    if heir == id { continue }
    edit family = families.get(heir) else panic("a successor is open until it merges in turn")
    family.members.push(parish)
  }

  families.values()
}

// The parishes of `year` that make up this one in the year after: itself, if it was open by then,
// and any that merged into it.
pub fn Register.forerunners(self, id: ParishId, year: Year) -> List<ParishId> {
  absorbed: List<ParishId> = @absorbed.get((id, year)) else []
  if @parishes.get(id) is some(parish) and parish.is_open(year) {
    [id] + absorbed
  } else {
    absorbed
  }
}

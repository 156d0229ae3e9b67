// Loads a diocese's folder. README.md describes its files.
import file_details
import io
import json
import ./accounts { Chart }
import ./estimates { Books, Return }
import ./income { Exemptions }
import ./office
import ./policy { Policy }
import ./problems { Mistake, Problems }
import ./register { ParishId, Register, Year }
import ./sheet { Sheet }
import ./standings { Diocese }

// Fails with every problem that it finds, or with the first file that it can't read.
pub fn load(folder: Path, edit warnings: List<Text>) -> Diocese {
  claim if succeeds {
    every _, filed in result.books.returns {
      filed.income.is_from(filed.entries, result.policy.exemptions)
    }
  }

  // No return whose offertory or donations are below zero is assessed, or used for an estimate.
  claim if succeeds {
    every _, filed in result.books.returns { not income.has_negative_giving(filed.entries) }
  }

  rules = policy.parse(io.read_text("{folder}/policy.json")) catch json.Error(e) {
    fail Problems.of("policy.json", e.public_message())
  }

  register = office.read_register(read_sheet(folder, "parishes.csv"))

  // A broken rule would be reported again for each return that uses it, so stop here.
  var problems = Problems()
  chart = accounts.read_chart(read_sheet(folder, "accounts.csv"), register, edit problems)
  problems.stop_if_any()

  var diocese = Diocese {
    policy: rules,
    books: Books { register, returns: read_returns(folder, rules, register, chart, edit problems) },
    last_year: office.read_contributions(
      read_sheet(folder, "contributions.csv"),
      register,
      rules.year - 1,
      edit problems,
    ),
    hardships: Map(),
  }

  refuse_misnamed(folder, :relief, edit problems)
  if read_optional_sheet(folder, :relief) is some(sheet) {
    diocese.hardships =
      office.read_hardships(sheet, register, rules.year, edit problems, edit warnings)
  }

  refuse_misnamed(folder, :estimates, edit problems)
  if read_optional_sheet(folder, :estimates) is some(sheet) {
    diocese.books.estimates =
      office.read_estimates(sheet, register, rules.average.to, edit problems)
  }

  problems.stop_if_any()

  diocese
}

// `place` is where `folder` is within the diocese's, for the name that messages give.
fn read_sheet(folder: Path, file: Str, place: Str = "") -> Sheet {
  Sheet { name: "{place}{file}", text: io.read_text("{folder}/{file}") }
}

// Returns none if there's no such file. A broken link fails.
fn read_optional_sheet(folder: Path, list: OptionalList) -> Sheet? {
  if is_present(folder, list) { read_sheet(folder, list.file) } else { none }
}

// The lists that a folder needn't have, each with a word that its file is likely to be named for.
table OptionalList | file: Str       | word: Str {
  relief           | "relief.csv"    | "relief"
  estimates        | "estimates.csv" | "estimate"
}

fn is_present(folder: Path, list: OptionalList) -> Bool { io.exists("{folder}/{list.file}") }

// Whether the name differs from the list's only in case or ending, as Relief.csv and relief.xlsx
// do.
fn OptionalList.is_nearly(self, name: Str) -> Bool {
  name.lower_ascii().starts_with(@file.trim_suffix("csv"))
}

// Whether it's a CSV file's name with the list's word in it, such as "Hardship relief 2027.csv".
fn OptionalList.is_mentioned_in(self, name: Str) -> Bool {
  lower = name.lower_ascii()
  lower.ends_with(".csv") and lower.contains(@word)
}

// Going on without the rows of a file that was meant as this list would change what parishes pay.
fn refuse_misnamed(folder: Path, list: OptionalList, edit problems: Problems) {
  is_absent = not is_present(folder, list)
  for name in visible_names(folder) {
    if name == list.file { continue }

    // Both rules fit a name such as Relief.csv, and renaming it is the simpler advice.
    if is_absent and list.is_nearly(name) {
      problems.add(name, "save it as {list.file} to have it read, or move it out of the folder")
    } else if list.is_mentioned_in(name) and not is_subfolder(folder, name) {
      problems.add(
        name,
        "only {list.file} is read, so put any rows that should count in that, and move this file out of the folder",
      )
    }
  }
}

// A link isn't followed, since it may lead out of the folder.
fn is_subfolder(folder: Path, name: Str) -> Bool {
  file_details.metadata("{folder}/{name}", follow: false)?.kind is some(:folder)
}

fn read_returns(
  folder: Path,
  rules: Policy,
  register: Register,
  chart: Chart,
  edit problems: Problems,
) -> Map<(ParishId, Year), Return> {
  // Each return is mapped by its own parish's rules, and its income is worked out from those lines.
  claim if succeeds {
    every key, filed in result {
      filed.income.is_from(filed.entries, rules.exemptions) and chart.maps(key.0, filed.entries)
    }
  }

  claim if succeeds {
    every _, filed in result { not income.has_negative_giving(filed.entries) }
  }

  var returns = Map<(ParishId, Year), Return>()
  for year in return_years(folder, rules.average.to, edit problems) {
    subfolder: Path = "{folder}/returns/{year}"
    place = "returns/{year}/"
    for file in visible_names(subfolder) {
      parish = filer(file, year, register) catch mistake {
        problems.add("{place}{file}", mistake.message)
        continue
      }

      sheet = read_sheet(subfolder, file, place)
      returns[(parish, year)] = read_return(sheet, parish, chart, rules.exemptions) catch found {
        problems.add_all(found)
        continue
      }
    }
  }

  returns
}

// Fails with the Problems of its rows, or else with the one that makes the whole return unusable.
fn read_return(sheet: Sheet, parish: ParishId, chart: Chart, exemptions: Exemptions) -> Return {
  entries = chart.read_entries(parish, sheet)
  assessed = income.assess(entries, exemptions) catch unusable {
    fail Problems.of(sheet.name, unusable.message())
  }

  Return { entries, income: assessed }
}

// Years after `last_year` are left alone, so that their returns can't change a past assessment.
fn return_years(folder: Path, last_year: Year, edit problems: Problems) -> List<Year> {
  var years = List<Year>()
  for name in visible_names("{folder}/returns") {
    if name.to_int() is some(number) and Year.of(number) is some(year) and name == "{year}" {
      if year <= last_year { years.push(year) }
    } else {
      problems.add("returns/{name}", "expected a folder that's named for a year")
    }
  }

  years
}

// A file with a wrong name is refused, or its parish would be estimated although it had filed.
fn filer(file: Str, year: Year, register: Register) -> ParishId {
  stem = file.strip_suffix(".csv") else fail Mistake("a return's name has to end in .csv")
  office.open_parish(register, stem, year)
}

// Leaves out hidden files, and Excel's lock files.
fn visible_names(folder: Path) -> List<Text> {
  io.list_names(folder).filter(name => not name.starts_with(".") and not name.starts_with("~$"))
}

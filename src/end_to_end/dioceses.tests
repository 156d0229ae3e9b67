// The dioceses that several subjects' tests start from. Each is put in the folder d.
import server/scenarios { write_file }
import /src/main { with_machine }
import /src/model_diocese { ModelDiocese }
import /src/money { Money }
import ./helpers { set_policy, write_relief, write_return }

pub const example: [(Str, [u8])] = embed "../../example/"
pub const council_report: Str = embed "../../test/expected/comparison.txt"
pub const st_anne_statement: Str = embed "../../test/expected/st-anne.txt"

pub fn with_files(files: [(Str, [u8])], scene: fn()) {
  with_machine(() => {
    for (name, bytes) in files { write_file("d/{name}", bytes) }
    scene()
  })
}

pub fn with_example(scene: fn()) { with_files(example, scene) }

pub fn with_model(diocese: ModelDiocese, scene: fn()) {
  with_machine(() => {
    for name, text in diocese.files() { write_file("d/{name}", text) }
    scene()
  })
}

const ids: List<Text> = ["anne", "bede", "clare", "david", "edmund"]

pub data Merger { parish: Text, last_year: Int, into: Text }

// A small diocese, with one band of 10% and one averaged year, which is two before `year`. It has a
// parish for each offertory, and each list is in the order of `ids`.
pub data Sample {
  year: Int = 2027,
  target: Money = 100_000,
  band_above: Int = 0,
  caps: Text? = none,  // in JSON
  minimum: Int? = none,
  first_name: Text = "St Anne",  // as it's written in parishes.csv
  merger: Merger? = none,
  offertories: List<Int>,
  contributions: List<Money>,   // last year's
  balances: List<Money?> = [],  // a none is a blank cell, and an empty list leaves out the column
  relief: Text? = none,         // the rows of relief.csv
}

pub fn Sample.write(self) {
  @write_policy()
  @write_parishes()
  @write_contributions()
  write_file(
    "d/accounts.csv",
    "parish,account,category,sign\n,Offertory,offertory,\n,Gifts,donations,\n"
      + ",Endowment,investments,\n,Tuition,school,\n,Hall hire,rents,\n",
  )
  for i, offertory in @offertories { write_return(ids[i], "Offertory,{offertory}.00", @year - 2) }
  if @relief is some(rows) { write_relief(rows) }
}

fn Sample.write_policy(self) {
  write_file("d/policy.json", `{"diocese": "Westhaven"}`)
  set_policy("year", "{@year}")
  set_policy("target", "{@target}")
  set_policy("average", "\{\"from\": {@year - 2}, \"to\": {@year - 2}}")
  set_policy("bands", "[\{\"above\": {@band_above}, \"percent\": 10}]")
  if @caps is some(caps) { set_policy("caps", caps) }
  if @minimum is some(minimum) { set_policy("minimum", "{minimum}") }
}

fn Sample.write_parishes(self) {
  names: List<Text> = [@first_name, "St Bede", "St Clare", "St David", "St Edmund"]
  var text = "parish,name,first_year,last_year,merged_into\n"
  for i, id in ids[..@offertories.size] {
    ending: Text = if @merger is some(merger) and merger.parish == id {
      "{merger.last_year},{merger.into}"
    } else {
      ","
    }

    text.add("{id},{names[i]},,{ending}\n")
  }

  write_file("d/parishes.csv", text)
}

fn Sample.write_contributions(self) {
  var lines: List<Text> = ["parish,year,contribution,relief"]
  for i, contribution in @contributions { lines.push("{ids[i]},{@year - 1},{contribution},0.00") }
  if not @balances.is_empty() { lines[0].add(",carried_forward") }
  for i, balance in @balances { lines[i + 1].add(",{balance?.text() else ""}") }
  write_file("d/contributions.csv", "{lines.join("\n")}\n")
}

pub fn with_diocese(sample: Sample, scene: fn()) {
  with_machine(() => {
    sample.write()
    scene()
  })
}

pub const quarter_more = `{"increase_percent": 25}`

pub const two_parishes = Sample {
  target: 1_000,
  offertories: [150_000, 50_000],
  contributions: [500, 500],
}

// St Anne is below the band, and the others contribute 40,000 and 60,000.
pub const three_parishes = Sample {
  band_above: 20_000,
  offertories: [15_000, 420_000, 620_000],
  contributions: [0, 40_000, 60_000],
}

// Before any relief they contribute 11,000, 22,000, 33,000 and 34,000, which is St David's cap.
pub const four_parishes = Sample {
  caps: quarter_more,
  offertories: [100_000, 200_000, 300_000, 400_000],
  contributions: [12_000, 24_000, 36_000, 27_200],
}

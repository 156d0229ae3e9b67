// Which of the folder's files and rows are read, refused or warned of.
import file_details
import random
import server/scenarios { CommandResult, main_host, run_command, write_file }
import ./dioceses { council_report, example, three_parishes, with_diocese, with_example }
import ./helpers {
  change, contents, expected_warnings, ignored_relief, refusal, remove, write_relief,
}

test "every problem is reported at once, and nothing is assessed" with scenarios {
  with_example(() => {
    change("returns/2023/st-anne.csv", "Hall hire", "Bingo")
    write_file("d/returns/2025/st-ann.csv", "")
    write_file("d/returns/2025/st-anne.csv", "account,amount\n")
    write_file("d/returns/2025/st-anne.xlsx", "")
    write_file("d/returns/2025/st-bede.csv", "")
    write_file("d/returns/late/st-anne.csv", "")
    change("relief.csv", "40", "forty")
    expect run_command("council d") == refusal([
      "returns/late: expected a folder that's named for a year",
      `returns/2023/st-anne.csv:3: "Bingo" isn't mapped in accounts.csv`,
      "returns/2025/st-ann.csv: st-ann isn't in parishes.csv",
      "returns/2025/st-anne.csv: there's no line of income; enter a 0, or remove the file to have it estimated",
      "returns/2025/st-anne.xlsx: a return's name has to end in .csv",
      "returns/2025/st-bede.csv: parishes.csv says that st-bede isn't open in 2025",
      "relief.csv:2: percent must be 0 to 100",
    ])
  })
}

test "a file that can't be read ends with 2" with scenarios {
  with_example(() => {
    expect run_command("council x")
      == CommandResult { exit_code: 2, stderr: "assess: x/policy.json: no such file or folder\n" }
  })
}

test "damaged input is refused or assessed, and never crashes the program" (
  file: u8,
  position: u16,
  byte: u8?,
) with scenarios {
  set_time_limit(120s)
  (name, bytes) = example[Int(file) % example.size]
  var damaged = copy bytes
  index = Int(position) % damaged.size
  if byte is some(other) { damaged[index] = other } else { damaged.truncate(index) }

  with_example(() => {
    write_file("d/{name}", damaged)
    outcome = run_command("council d")
    expect outcome.exit_code
      == if damaged.utf8() is none { 2 } else if outcome.stdout.is_empty() { 1 } else { 0 }
  })
}

test "later years and hidden files are left alone" with scenarios {
  with_example(() => {
    before = run_command("council d")
    write_file("d/returns/2026/st-anne.csv", "unfinished")
    write_file("d/returns/2025/.DS_Store", "")
    write_file("d/returns/2025/~$st-anne.csv", "")
    change("estimates.csv", "st-luke,", "st-luke,2026,unfinished,Later\nst-luke,")
    expect run_command("council d") == before
  })
}

test "relief isn't dropped because its file is misnamed" with scenarios {
  with_example(() => {
    write_file("d/Relief.csv", contents("d/relief.csv"))
    remove("relief.csv")
    expect run_command("council d") == refusal([
      "Relief.csv: save it as relief.csv to have it read, or move it out of the folder",
    ])
  })
}

test "relief isn't dropped because its file has a longer name" with scenarios {
  with_diocese(three_parishes, () => {
    granted = "parish,year,percent,reason\nbede,2027,40,Flood\n"
    advice = "only relief.csv is read, so put any rows that should count in that, and move this file out of the folder"
    write_file("d/relief 2027.csv", granted)
    expect run_command("council d") == refusal(["relief 2027.csv: {advice}"])

    remove("relief 2027.csv")
    write_file("d/relief.csv", "parish,year,percent,reason\n")
    write_file("d/Hardship Relief 2027.csv", granted)
    expect run_command("council d") == refusal(["Hardship Relief 2027.csv: {advice}"])
  })
}

test "no CSV file that's named for relief or estimates is passed over" with scenarios {
  set_time_limit(120s)
  (list, word) = each(("relief.csv", "relief"), ("estimates.csv", "estimate"))
  typed = "{each("", "Copy of ", "2027")}{word}{each("", "s", " (1)", "s.v2")}.csv"
  name = each(typed, typed.upper_ascii())
  is_beside_the_list = each(false, true)
  if name == list { return }

  with_example(() => {
    write_file("d/{name}", contents("d/{list}"))
    if not is_beside_the_list { remove(list) }
    outcome = run_command("council d")
    expect (outcome.exit_code, outcome.stdout) == (1, "")
    expect outcome.stderr.starts_with("assess: {name}: ") and outcome.stderr.contains(" {list} ")
    expect outcome.stderr.lines().size == 1
  })
}

fn make_broken_link(file: Str) {
  top: Path = "d"
  link = top.inside(file) else panic("the example's names are plain")
  main_host().edit_disk(disk => {
    with Fs, Disk, FileInfo, FileControl = edit disk {
      file_details.make_symlink("gone", link) catch _ { panic("the name is free") }
    }
  })
}

test "no file that's misnamed or unreadable is taken to be absent" with scenarios {
  set_time_limit(120s)
  file = each("relief.csv", "estimates.csv", "returns/2025/st-luke.csv")  // These may be absent.
  mishap = each("capitals", "two endings", "workbook", "broken link", "folder")
  with_example(() => {
    text = contents("d/{file}")
    name = file.split('/').last() else panic("a split has at least one part")
    remove(file)
    match mishap {
      "capitals" => write_file("d/{file.replace(name, name.upper_ascii())}", text)
      "two endings" => write_file("d/{file}.csv", text)
      "workbook" => write_file("d/{file.replace(".csv", ".xlsx")}", text)
      "folder" => write_file("d/{file}/{name}", text)
      else => make_broken_link(file)
    }

    outcome = run_command("council d")
    expect outcome.exit_code == if mishap is "broken link" | "folder" { 2 } else { 1 }
    expect outcome.stdout == "" and outcome.stderr.lower_ascii().contains(file.trim_suffix("csv"))
  })
}

test "other files may be kept beside the office's lists" with scenarios {
  with_example(() => {
    write_file("d/relief.xlsx", "")
    expect run_command("council d") == CommandResult { stdout: council_report }

    for file in ["relief.csv", "relief.xlsx"] { remove(file) }
    for file in [
      "relief-2026.xlsx",
      "relief/letter.pdf",
      "old/relief-2026.csv",
      "old relief.csv/letter.pdf",
      "budget.csv",
      "._relief.csv",
      "~$estimates.csv",
    ] {
      write_file("d/{file}", "")
    }

    expect run_command("parish d san-jose").stdout.contains("Westhaven: 15,273.48")
  })
}

const old_relief: Str = embed "../../test/expected/three-parishes/old-relief.txt"

test "relief for another year grants nothing, and every command says so" with scenarios {
  with_diocese(three_parishes, () => {
    write_relief("bede,2026,40,Flood\nclare,2027,10,Hardship")
    warning = ignored_relief(2026, "bede")
    expect run_command("council d") == CommandResult { stdout: old_relief, stderr: warning }
    for command in ["parish d anne", "publish d out", "council d --issued out/comparison.csv"] {
      outcome = run_command(command)
      expect (outcome.exit_code, outcome.stderr) == (0, warning)
    }

    write_relief("clare,2028,1,Fire\n,2025,,\n\"St\nAnne\",2025,,\nclare,2027,10,Hardship")
    expect run_command("council d") == CommandResult {
      stdout: old_relief,
      stderr: ignored_relief(2025, `(blank), St\x0aAnne`) + ignored_relief(2028, "clare"),
    }
  })
}

test "each row of relief.csv is either granted or warned of" (seed: u64) with scenarios {
  set_time_limit(120s)
  var rng = random.new(seed), rows = List<Text>()
  ids = ["anne", "bede", "clare", "gone"]
  granted = ids[..rng.below(4)].map(id => "{id},2027,40,Flood")
  for _ in 0..1 + rng.below(12) {
    rows.push("{ids[rng.below(4)]},{[2020, 2025, 2026, 2028, 2030][rng.below(5)]},10,Fire")
  }

  rows.extend(granted)
  rng.shuffle(edit rows)
  with_diocese(three_parishes, () => {
    write_relief(granted.join("\n"))
    meant = run_command("council d")
    expect meant.stderr == "" and meant.stdout.count("40%: Flood") == granted.size

    write_relief(rows.join("\n"))
    expect run_command("council d")
      == CommandResult { stdout: meant.stdout, stderr: expected_warnings() }
  })
}

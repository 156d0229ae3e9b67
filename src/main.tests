// These tests run each of the commands. Those in end_to_end/ each take one subject further.
import server/scenarios {
  CommandResult, check_all_or_nothing, check_concurrent, read_file, run_command, write_file,
}
import ./end_to_end/dioceses {
  council_report, example, st_anne_statement, two_parishes, with_diocese, with_example,
}
import ./end_to_end/helpers { has_line, set_policy, unwrapped }

// Runs a scene on a simulated machine, where `run_command` calls the real main.
pub fn with_machine(scene: fn()) { scenarios.run(main, autostart: false, scene) }

test "the council's comparison of the example" with scenarios {
  with_example(() => {
    expect run_command("council d") == CommandResult { stdout: council_report }
  })
}

test "the statement of a capped parish with a missing return" with scenarios {
  with_example(() => {
    expect run_command("parish d st-anne") == CommandResult { stdout: st_anne_statement }
  })
}

test "a statement shows relief, losses, mergers and what was passed on" with scenarios {
  with_example(() => {
    relieved = run_command("parish d san-jose").stdout
    expect has_line(relieved, "Enviado a Cáritas 6,200.00 passed on, so taken out of offertory")
    expect has_line(relieved, "offertory 161,800.00 0.00 161,800.00")
    expect has_line(relieved, "Hardship relief of 40% -6,109.40 Flood damage to the church")
    expect unwrapped(relieved).contains("2,118.74 x 15,020.00 / 160,884.86")
    expect unwrapped(relieved).contains("rounded down: 15,273.48 x 60%.")
    expect unwrapped(relieved).contains("A parish that has relief takes none of it.")
    expect has_line(run_command("parish d cathedral").stdout, "investments -12,300.00 a loss 0.00")

    merged = run_command("parish d holy-family").stdout
    expect merged.contains("carries the history of St Bede (st-bede) up to 2024")
    expect has_line(merged, "The 2023 return of st-clare")
    expect has_line(merged, "2023 st-clare 181,300.00 return")
    expect has_line(merged, "Average 423,100.00 3 years")
    expect has_line(merged, "Redistributed in the first round 532.58")
    expect unwrapped(merged).contains("2,118.74 x 40,441.00 / 160,884.86")
    expect has_line(merged, "Redistributed in the second round 1,693.83")
    expect unwrapped(merged).contains("6,109.40 x 40,441.00 / 145,864.86")
    expect run_command("parish d st-bede").stdout == merged
  })
}

test "publish writes every report, and never replaces a folder" with scenarios {
  with_example(() => {
    expect run_command("publish d out")
      == CommandResult { stdout: "Assessed 5 parishes, with a shortfall of 0.00.\n" }
    expect read_file("out/parishes/st-anne.txt") == st_anne_statement

    set_policy("target", "1")
    expect run_command("publish d out")
      == CommandResult { exit_code: 2, stderr: "assess: couldn't create out: it already exists\n" }
    expect read_file("out/comparison.txt") == council_report
  })
}

test "publish leaves alone a folder that holds someone else's file" with scenarios {
  with_diocese(two_parishes, () => {
    write_file("out/comparison.txt", "Last year\n")
    expect run_command("publish d out")
      == CommandResult { exit_code: 2, stderr: "assess: couldn't create out: it already exists\n" }
    expect read_file("out/comparison.txt") == "Last year\n"
    expect read_file("out/comparison.csv") is none
  })
}

test "whatever fails, all of the reports are published or none" with scenarios {
  set_time_limit(120s)
  with_example(() => check_all_or_nothing("publish d out"))
}

test "two runs that publish at once don't mix their reports" with scenarios {
  set_time_limit(120s)
  with_example(() => {
    for (name, bytes) in example { write_file("e/{name}", bytes) }
    set_policy("target", "150000")
    check_concurrent("publish d out", "publish e out", busy: ["busy"])
  })
}

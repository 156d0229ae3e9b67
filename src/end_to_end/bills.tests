// Settling up balances, and revising a year whose bills have gone out.
import server/scenarios { CommandResult, read_file, run_command, write_file }
import /src/money { Money }
import ./dioceses { Merger, Sample, four_parishes, quarter_more, with_diocese }
import ./helpers {
  assessed_four, contents, has_line, last_paragraph, refusal, set_policy, write_relief,
  write_return,
}

// The year after a late return, whose balances add up to zero.
const matching_balances = Sample {
  year: 2028,
  caps: quarter_more,
  offertories: [120_000, 200_000, 280_000, 400_000],
  contributions: [11_764.71, 19_607.84, 29_411.76, 39_215.69],
  balances: [1_764.71, -392.16, -588.24, -784.31],
}

// St Anne is owed more than its contribution, and St Edmund has merged into St David.
const merged_balances = Sample {
  year: 2028,
  caps: quarter_more,
  merger: Merger { parish: "edmund", last_year: 2027, into: "david" },
  offertories: [20_000, 280_000, 300_000, 300_000, 100_000],
  contributions: [9_000, 23_000, 30_000, 30_000, 8_000],
  balances: [-3_000, 2_000, none, -500, 2_000],
  relief: "anne,2028,50.00,Hardship",
}

// Of the two that owe, St Anne is near its cap, and St Bede has relief.
const waiting_balances = Sample {
  year: 2028,
  caps: quarter_more,
  offertories: [100_000, 200_000, 300_000, 400_000],
  contributions: [8_600, 20_000, 30_000, 40_000],
  balances: [2_000, 1_000, -1_000, -2_000],
  relief: "bede,2028,10.00,Hardship",
}

const settled_in_full: Str = embed "../../test/expected/four-parishes/settled-in-full.txt"
const settled_in_part: Str = embed "../../test/expected/four-parishes/settled-in-part.txt"

test "balances are settled in the next year's bills" with scenarios {
  with_diocese(matching_balances, () => {
    expect run_command("council d") == CommandResult { stdout: settled_in_full }
  })
}

const settled_after_a_merger: Str =
  embed "../../test/expected/four-parishes/settled-after-a-merger.txt"

test "those that owe pay only what the others can take" with scenarios {
  with_diocese(merged_balances, () => {
    expect run_command("council d") == CommandResult { stdout: settled_after_a_merger }
  })
}

test "those that are owed take only what the others can pay" with scenarios {
  with_diocese(waiting_balances, () => {
    expect run_command("council d") == CommandResult { stdout: settled_in_part }
  })
}

test "a statement gives the bill first, and each balance that went into a merger" with scenarios {
  with_diocese(merged_balances, () => {
    david = run_command("parish d david").stdout
    expect david.lines()[0] == "St David (david): assessment for 2028"
    expect david.lines()[3] == "Bill from Westhaven: 41,171.80"
    expect david.contains("""
      Balance of david         -500.00
      Balance of edmund       2,000.00
      Brought forward         1,500.00
      Plus the contribution  40,408.16
      Less the bill          41,171.80
      Carried forward           736.36
      """)
    expect last_paragraph("parish d clare")
      == "The parish has no balance to settle. Nothing is carried forward."
  })
}

test "a statement says when a balance waits because no bill can be below zero" with scenarios {
  with_diocese(merged_balances, () => {
    expect last_paragraph("parish d anne")
      == "The parish is owed 3,000.00. "
        + "A bill can't be below zero, so it can take no more than its contribution. "
        + "So 1,000.00 is taken off its bill. "
        + "The 2,000.00 that the parish is owed is carried forward to 2029."
    expect last_paragraph("parish d david")
      == "The parish owes 1,500.00. "
        + "Parishes that owe pay only what others can take, which is 1,000.00, "
        + "shared by what each could pay: 1,000.00 x 1,500.00 / 1,964.28. "
        + "So 763.64 is added to its bill. The 736.36 that the parish owes is carried forward to 2029."
  })
}

test "a statement says when a balance waits because of a cap or relief" with scenarios {
  with_diocese(waiting_balances, () => {
    expect last_paragraph("parish d anne")
      == "The parish owes 2,000.00. "
        + "Its increase limit leaves room for 500.00 of that: 10,750.00 - 10,250.00. "
        + "So 500.00 is added to its bill. The 1,500.00 that the parish owes is carried forward to 2029."
    expect last_paragraph("parish d bede")
      == "The parish owes 1,000.00. "
        + "It has relief, so it pays none of that this year. "
        + "The 1,000.00 that the parish owes is carried forward to 2029."
    expect last_paragraph("parish d clare")
      == "The parish is owed 1,000.00. "
        + "Parishes that are owed take only what others can pay, which is 500.00, "
        + "shared by what each could take: 500.00 x 1,000.00 / 3,000.00. "
        + "So 166.67 is taken off its bill. The 833.33 that the parish is owed is carried forward to 2029."
  })
}

test "every parish may bring forward the largest balance" with scenarios {
  most: Money = 1_000_000_000_000
  sample = Sample {
    ..four_parishes,
    contributions: [0, 0, 0, 0],
    balances: [most, most, most, -most],
  }

  with_diocese(sample, () => {
    expect has_line(
      run_command("council d").stdout,
      "Total 2,000,000,000,000.00 100,000.00 100,000.00 2,000,000,000,000.00",
    )
  })
}

// As it was published before there were balances, while St Anne's return was missing.
const old_spreadsheet = "\u{feff}parish,year,contribution,relief,name,average_income,banded_amount,"
  + "first_share,cap,cut_by_cap,redistributed,last_contribution,notes\r\n"
  + "anne,2027,10000.00,0.00,St Anne,100000.00,10000.00,10000.00,12500.00,0.00,0.00,10000.00,ESTIMATED\r\n"
  + "bede,2027,20000.00,0.00,St Bede,200000.00,20000.00,20000.00,25000.00,0.00,0.00,20000.00,\r\n"
  + "clare,2027,30000.00,0.00,St Clare,300000.00,30000.00,30000.00,37500.00,0.00,0.00,30000.00,\r\n"
  + "david,2027,40000.00,0.00,St David,400000.00,40000.00,40000.00,50000.00,0.00,0.00,40000.00,\r\n"

// St Anne's return has arrived, and is 20,000 more than was estimated.
const late_return = Sample {
  caps: quarter_more,
  offertories: [120_000, 200_000, 300_000, 400_000],
  contributions: [10_000, 20_000, 30_000, 40_000],
}

const revised_after_a_late_return: Str =
  embed "../../test/expected/four-parishes/revised-after-a-late-return.txt"

test "the bills stand after a late return, and the differences are settled next year"
    with scenarios {
  with_diocese(late_return, () => {
    write_file("issued.csv", old_spreadsheet)
    expect run_command("council d --issued issued.csv")
      == CommandResult { stdout: revised_after_a_late_return }
    expect run_command("publish d out --issued issued.csv") == assessed_four
    expect contents("out/comparison.txt") == revised_after_a_late_return

    anne = run_command("parish d anne --issued issued.csv").stdout
    expect anne == contents("out/parishes/anne.txt")
    expect anne.lines()[0] == "St Anne (anne): revised assessment for 2027"
    expect anne.lines()[3] == "Bill from Westhaven: 10,000.00"
    expect anne.contains("This isn't a new bill.")

    matching_balances.write()
    write_file("d/contributions.csv", contents("out/comparison.csv"))
    expect run_command("council d") == CommandResult { stdout: settled_in_full }
  })
}

const revised_with_balances: Str =
  embed "../../test/expected/four-parishes/revised-with-balances.txt"

test "a year that settled balances can be revised, and revised again" with scenarios {
  with_diocese(waiting_balances, () => {
    expect run_command("publish d out") == assessed_four
    expect run_command("council d --issued out/comparison.csv") == CommandResult {
      stdout: settled_in_part.replace(
        "parish assessments for 2028\n",
        "revised parish assessments for 2028\n========",
      ),
    }

    write_return("clare", "Offertory,340000.00", year: 2026)
    expect run_command("council d --issued out/comparison.csv")
      == CommandResult { stdout: revised_with_balances }

    expect run_command("publish d again --issued out/comparison.csv") == assessed_four
    expect run_command("council d --issued again/comparison.csv")
      == CommandResult { stdout: revised_with_balances }
  })
}

test "an issued bill stands against a lower cap or new relief" with scenarios {
  with_diocese(late_return, () => {
    write_file("issued.csv", old_spreadsheet)
    set_policy("caps", `{"maximum": 15000}`)
    write_relief("anne,2027,100,Flood")
    expect last_paragraph("parish d bede --issued issued.csv")
      == "The bill stands as it was issued, though the maximum is now 15,000.00, "
        + "so any difference waits for the next one. "
        + "The 5,000.00 that the parish is owed is carried forward to 2028."

    council = run_command("council d --issued issued.csv").stdout
    expect has_line(council, "Declared shortfall 55,000.00")
    expect has_line(council, "St Anne (anne) 0.00 0.00 10,000.00 -10,000.00")
    expect has_line(council, "Total 0.00 45,000.00 100,000.00 -55,000.00")
  })
}

test "nothing is revised without a bill for each parish" with scenarios {
  command = each("council d", "parish d anne", "publish d out")
  with_diocese(late_return, () => {
    write_file("issued.csv", old_spreadsheet.replace("david,2027", "david,2026"))
    expect run_command("{command} --issued issued.csv")
      == refusal(["issued.csv: david needs a bill for 2027, even if it was 0"])
    expect run_command("{command} --issued gone.csv")
      == CommandResult { exit_code: 2, stderr: "assess: gone.csv: no such file or folder\n" }
    expect read_file("out/comparison.csv") is none
  })
}

test "a revision never carries forward a balance that next year couldn't read" with scenarios {
  sample = Sample { ..waiting_balances, balances: [2_000, 1_000_000_000_000, -1_000, -2_000] }
  with_diocese(sample, () => {
    expect run_command("publish d out") == assessed_four
    expect run_command("council d --issued out/comparison.csv").exit_code == 0

    write_return("bede", "Offertory,200001.00", year: 2026)
    expect run_command("council d --issued out/comparison.csv")
      == refusal(["the amounts add up to more than a trillion"])
  })
}

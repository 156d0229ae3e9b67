// From the lines of the returns to an average income: signs, losses, collections and estimates.
import server/scenarios { CommandResult, read_file, run_command, write_file }
import ./dioceses { council_report, four_parishes, two_parishes, with_diocese, with_example }
import ./helpers { change, has_line, refusal, remove, set_policy, unwrapped, write_return }

const sign_advice = "to reverse an account's sign, put reversed under sign in the parish's own row for it in accounts.csv, or take that out if it's there"

test "a return that's misnamed or has the wrong signs isn't taken as missing, or as zero"
    with scenarios {
  with_example(() => {
    write_file("d/returns/02025/st-anne.csv", "account,amount\nOffertory,1\n")
    write_file("d/returns/2025/St-Anne.csv", "account,amount\nOffertory,1\n")
    write_file("d/returns/2025/san-jose.csv", "account,amount\nColectas,-1\n")
    write_file("d/returns/2025/st-luke.csv", "account,amount\nOffertory,\n")
    expect run_command("council d") == refusal([
      "returns/02025: expected a folder that's named for a year",
      "returns/2025/St-Anne.csv: St-Anne isn't in parishes.csv",
      "returns/2025/san-jose.csv: the total for offertory is below zero; {sign_advice}",
      `returns/2025/st-luke.csv:2: "" isn't an amount such as 1,234.50`,
    ])
  })
}

test "an offertory with the wrong sign is refused, though the tuition outweighs it" with scenarios {
  with_diocese(four_parishes, () => {
    write_return("anne", "Offertory,-100000.00\nTuition,250000.00")
    expect run_command("council d")
      == refusal(["returns/2025/anne.csv: the total for offertory is below zero; {sign_advice}"])
  })
}

const large_loss: Str = embed "../../test/expected/four-parishes/large-loss.txt"

test "a loss that outweighs the offertory counts as zero" with scenarios {
  with_diocese(four_parishes, () => {
    write_return("anne", "Offertory,100000.00\nEndowment,-250000.00")
    outcome = run_command("parish d anne")
    expect (outcome.exit_code, outcome.stderr) == (0, "")
    expect has_line(outcome.stdout, "investments -250,000.00 a loss 0.00")
    expect has_line(outcome.stdout, "Average 100,000.00 1 year")
    expect run_command("council d") == CommandResult { stdout: large_loss }
  })
}

test "the council sees a loss in the averaged years, even an exempt one or a forerunner's"
    with scenarios {
  with_example(() => {
    write_file("d/returns/2022/st-anne.csv", "account,amount\nOffertory,1\nHall hire,-1\n")
    change("returns/2023/st-clare.csv", "amount\n", "amount\nBequests,-0.01\n")
    change("returns/2025/st-luke.csv", "amount\n", "amount\nRoof appeal,-99000\n")
    expect run_command("council d").stdout
      == council_report
        .replace("10.1%", "10.1%  loss")
        .replace("relief last year, ESTIMATED", "relief last year, loss, ESTIMATED")
  })
}

test "a return with a loss and no receipts is refused" with scenarios {
  with_diocese(four_parishes, () => {
    write_return("anne", "Offertory,0.00\nHall hire,-25000.00")
    expect run_command("council d") == refusal([
      "returns/2025/anne.csv: its income is below zero; if its books show credits, reverse their sign in accounts.csv",
    ])
  })
}

test "a parish's own rule can't get a collection assessed" with scenarios {
  with_example(() => {
    change("accounts.csv", "san-jose,Enviado", "san-jose,Enviado a Cáritas,not_income,\n,Enviado")
    why = `"Enviado a Cáritas" is passed on from offertory in every parish, `
      + "so accounts.csv has to take it out of a category here too"
    expect run_command("publish d out") == refusal([
      "returns/2023/san-jose.csv:4: {why}",
      "returns/2024/san-jose.csv:4: {why}",
      "returns/2025/san-jose.csv:4: {why}",
    ])
    expect read_file("out/comparison.txt") is none
  })
}

test "the size of a collection for others changes nothing that the council sees" with scenarios {
  with_example(() => {
    change("returns/2025/holy-family.csv", "Mission Sunday,3900", "Mission Sunday,999999")
    change("returns/2025/san-jose.csv", "Kermés", "Colectas,5000\nEnviado a Cáritas,5000\nKermés")
    expect run_command("council d").stdout == council_report
  })
}

test "an estimate says what it rests on" with scenarios {
  with_example(() => {
    remove("returns/2025/st-luke.csv")
    remove("returns/2023/san-jose.csv")
    set_policy("estimate_uplift_percent", "0")
    report = unwrapped(run_command("council d").stdout)
    expect report.contains("at 88,000.00 from the 2024 estimate for st-luke (88,000.00).")
    expect report.contains("at 193,700.00 from the 2024 return for san-jose (193,700.00).")
  })
}

test "a merged parish's missing return is estimated from both forerunners" with scenarios {
  with_example(() => {
    remove("returns/2025/holy-family.csv")
    expect unwrapped(run_command("council d").stdout).contains(
      "estimated at 442,995.00 from the 2024 return for st-bede (246,500.00) and the 2024 return for st-clare (175,400.00)"
    )
  })
}

const no_estimate = "it's missing, and no other year gives an estimate; add one to estimates.csv"

test "a return that can't be estimated stops the assessment" with scenarios {
  with_example(() => {
    remove("estimates.csv")
    change("returns/2025/st-luke.csv", "97400", "0")
    expect run_command("council d") == refusal(["returns/2024/st-luke.csv: {no_estimate}"])
  })
}

test "a parish with nothing on file isn't taken to have no income" with scenarios {
  with_diocese(two_parishes, () => {
    remove("returns/2025/bede.csv")
    expect run_command("council d") == refusal(["returns/2025/bede.csv: {no_estimate}"])
  })
}

test "a parish that's too new to assess is told why" with scenarios {
  with_example(() => {
    expect run_command("parish d new") == refusal(["parishes.csv: there's no parish new in 2027"])

    change("parishes.csv", "st-luke,", "new,New,2027,,\nst-luke,")
    expect run_command("parish d new").stdout.contains("it has no income to assess yet")
    expect has_line(
      run_command("council d").stdout,
      "New (new) 0.00 0.00 0.00 - - no return due yet",
    )
  })
}

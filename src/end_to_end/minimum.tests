// The minimum contribution, and what the reports say of it.
import server/scenarios { CommandResult, run_command }
import ./dioceses { Merger, Sample, with_diocese }
import ./helpers {
  assessed_four, change, column, contents, has_line, last_paragraph, publish_to, refusal,
  set_policy, unwrapped, write_relief, write_return,
}

// St Anne is below the band, and the others' first shares are 20,000, 30,000 and 50,000.
const one_below_minimum = Sample {
  band_above: 20_000,
  minimum: 1_000,
  offertories: [15_000, 220_000, 320_000, 520_000],
  contributions: [0, 20_000, 30_000, 50_000],
  balances: [0, 0, 0, 0],
}

const raised_to_minimum: Str = embed "../../test/expected/minimum/raised.txt"
const minimum_odd_cent: Str = embed "../../test/expected/minimum/odd-cent.txt"

test "a parish is raised to the minimum, whether or not the bands charge it" with scenarios {
  with_diocese(one_below_minimum, () => {
    expect run_command("council d") == CommandResult { stdout: raised_to_minimum }

    odd_cent = Sample {
      ..one_below_minimum,
      target: 66_801.01,
      minimum: 750,
      offertories: [15_000, 24_000, 352_000, 352_000],
      contributions: [0, 400, 33_000, 33_000],
    }

    odd_cent.write()
    expect run_command("council d") == CommandResult { stdout: minimum_odd_cent }
  })
}

const minimum_with_relief: Str = embed "../../test/expected/minimum/with-relief.txt"
const minimum_with_a_credit: Str = embed "../../test/expected/minimum/with-a-credit.txt"

test "relief can take a contribution below the minimum" with scenarios {
  with_diocese(one_below_minimum, () => {
    write_relief("anne,2027,50,Hardship\nbede,2027,10,Hardship")
    expect run_command("council d") == CommandResult { stdout: minimum_with_relief }
  })
}

test "a credit can take a bill below the minimum" with scenarios {
  sample = Sample { ..one_below_minimum, balances: [-400, 0, 0, 400] }
  with_diocese(sample, () => {
    expect run_command("council d") == CommandResult { stdout: minimum_with_a_credit }
  })
}

const lessens_a_shortfall: Str = embed "../../test/expected/minimum/lessens-a-shortfall.txt"
const ends_a_shortfall: Str = embed "../../test/expected/minimum/ends-a-shortfall.txt"

test "the minimum makes up a shortfall before anyone is reduced" with scenarios {
  with_diocese(one_below_minimum, () => {
    set_policy("caps", `{"maximum": 32000}`)
    expect run_command("council d") == CommandResult { stdout: lessens_a_shortfall }

    set_policy("caps", `{"maximum": 33200}`)
    expect run_command("council d") == CommandResult { stdout: ends_a_shortfall }
  })
}

const nobody_below_minimum: Str = embed "../../test/expected/minimum/nobody-below.txt"

test "a minimum that no parish stands below changes no report" with scenarios {
  sample = Sample {
    ..one_below_minimum,
    offertories: [30_000, 210_000, 320_000, 520_000],
    contributions: [900, 20_000, 30_000, 49_000],
  }

  with_diocese(sample, () => {
    expect run_command("council d") == CommandResult { stdout: nobody_below_minimum }
    expect run_command("publish d with") == assessed_four

    Sample { ..sample, minimum: none }.write()
    expect run_command("publish d without") == assessed_four
    for file in ["comparison.txt", "comparison.csv", "parishes/anne.txt", "parishes/bede.txt"] {
      expect contents("with/{file}") == contents("without/{file}")
    }
  })
}

test "a minimum below zero is refused" with scenarios {
  with_diocese(one_below_minimum, () => {
    set_policy("minimum", "-1")
    expect run_command("council d")
      == refusal([`policy.json: "minimum": must be 0 to 1000000000000`])
  })
}

test "the minimum takes no parish above its cap" with scenarios {
  sample = Sample {
    ..one_below_minimum,
    caps: `{"increase_percent": 10}`,
    contributions: [400, 20_000, 30_000, 50_000],
  }

  with_diocese(sample, () => {
    change("parishes.csv", "David,,,\n", "David,,,\nnew,New,2027,,\n")
    report = run_command("council d").stdout
    expect has_line(
      report,
      "St Anne (anne) 15,000.00 400.00 440.00 +10.0% 2.9% not charged by the bands, minimum",
    )
    expect has_line(report, "New (new) 0.00 0.00 0.00 - - no return due yet")
    expect has_line(report, "Contributions 100,000.00") and not report.contains("too small")
  })
}

test "the council is told if the target is too small for the minimum" with scenarios {
  with_diocese(one_below_minimum, () => {
    set_policy("target", "4000")
    expect not run_command("council d").stdout.contains("too small")

    set_policy("target", "3000")
    expect column(publish_to("out"), "contribution") == [33_334, 73_333, 93_333, 100_000]
    expect unwrapped(contents("out/comparison.txt")).contains(
      "too small for the minimum of 1,000.00: the parishes below it lack 1,500.00, and only 500.00 can be added."
    )
  })
}

test "the largest minimum asks each parish for its cap" with scenarios {
  sample = Sample {
    ..one_below_minimum,
    target: 1_000_000_000_000,
    minimum: 1_000_000_000_000,
    offertories: [15_000, 300_000_000_000, 300_000_000_000, 399_999_985_000],
  }

  with_diocese(sample, () => {
    rows = publish_to("out")
    expect column(rows, "contribution") == column(rows, "average_income")
  })
}

test "a merged parish has one minimum" with scenarios {
  sample = Sample {
    ..one_below_minimum,
    merger: Merger { parish: "edmund", last_year: 2025, into: "anne" },
    offertories: [15_000, 220_000, 320_000, 520_000, 2_000],
  }

  with_diocese(sample, () => {
    expect column(publish_to("out"), "contribution") == [100_000, 1_980_412, 2_970_103, 4_949_485]
  })
}

test "a statement shows what the minimum added, and then any relief" with scenarios {
  with_diocese(one_below_minimum, () => {
    expect has_line(run_command("parish d anne").stdout, "Raised to the minimum 1,000.00")
    expect last_paragraph("parish d anne")
      == "The minimum contribution is 1,000.00. "
        + "After the first round, this parish lacks the difference: 1,000.00 - 0.00 = 1,000.00."

    write_relief("anne,2027,50,Hardship")
    expect last_paragraph("parish d anne").ends_with("rounded down: 1,000.00 x 50%.")
  })
}

test "a statement shows what the minimum took off, after a first round that reached the cap"
    with scenarios {
  with_diocese(one_below_minimum, () => {
    set_policy("caps", `{"maximum": 33200}`)
    bede = run_command("parish d bede").stdout
    expect has_line(bede, "Reduced by others' minimums -200.00")
    expect unwrapped(bede).contains("brings it to its maximum: 33,200.00 - 20,000.00.")
    expect last_paragraph("parish d bede")
      == "The minimum contribution is 1,000.00, and 1,000.00 was added to the parishes below it. "
        + "Of that, 400.00 makes up what the first round couldn't place. "
        + "After the first round, this parish stood above the minimum by 33,200.00 - 1,000.00 = 32,200.00. "
        + "The parishes above it share a reduction of 600.00, by how far above it each stood: "
        + "600.00 x 32,200.00 / 96,600.00."
  })
}

test "a statement says when a cap keeps a parish below the minimum" with scenarios {
  with_diocese(one_below_minimum, () => {
    set_policy("caps", `{"percent_of_income": 4}`)
    expect has_line(run_command("parish d anne").stdout, "Raised towards the minimum 600.00")
    expect last_paragraph("parish d anne")
      .ends_with("lacks only what brings it to its income cap: 600.00 - 0.00 = 600.00.")

    write_return("anne", "Offertory,24000.00")
    set_policy("caps", `{"percent_of_income": 1}`)
    expect not run_command("parish d anne").stdout.contains("Raised")
    expect last_paragraph("parish d anne")
      == "The minimum contribution is 1,000.00. This parish is at its income cap, so it isn't raised."
  })
}

test "a statement says when the target keeps a parish below the minimum" with scenarios {
  with_diocese(one_below_minimum, () => {
    set_policy("target", "3000")
    expect has_line(run_command("parish d bede").stdout, "Raised towards the minimum 133.33")
    expect last_paragraph("parish d bede")
      == "The minimum contribution is 1,000.00. "
        + "After the first round, this parish lacks the difference: 1,000.00 - 600.00 = 400.00. "
        + "The target is too small to raise every parish that far, "
        + "so the 500.00 that can be added is shared by what each lacks: 500.00 x 400.00 / 1,500.00."
  })
}

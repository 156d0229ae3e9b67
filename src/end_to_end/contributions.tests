// How the target is shared: bands, caps, relief and the shortfall.
import server/scenarios { CommandResult, run_command }
import ./dioceses { Sample, four_parishes, with_diocese, with_example }
import ./helpers { change, has_line, refusal, set_policy, unwrapped, write_relief }

test "a parish below the lowest band pays nothing, and the council is told why" with scenarios {
  with_example(() => {
    set_policy(
      "bands",
      `[{"above": 100000, "percent": 8}, {"above": 150000, "percent": 11}, {"above": 500000, "percent": 13}]`,
    )
    expect has_line(
      run_command("council d").stdout,
      "St Luke (st-luke) 92,700.00 5,400.00 0.00 -100.0% 0.0% not charged by the bands, relief last year, ESTIMATED",
    )
  })
}

test "what the caps don't allow is declared as a shortfall" with scenarios {
  with_example(() => {
    expect has_line(run_command("council d").stdout, "Declared shortfall 0.00")

    // Four parishes pay the maximum, and one pays 60% of it.
    set_policy("caps", `{"percent_of_income": 12, "increase_percent": 10, "maximum": 1000}`)
    report = run_command("council d").stdout
    expect has_line(report, "Contributions 4,600.00")
    expect has_line(report, "Declared shortfall 185,400.00")
    expect report.contains("every parish that the bands charge is at its cap or has relief.")
  })
}

test "a shortfall of one cent is declared and explained" with scenarios {
  with_example(() => {
    set_policy("caps", `{"percent_of_income": 12, "increase_percent": 10, "maximum": 0}`)
    set_policy("target", "0.01")
    report = run_command("council d").stdout
    expect has_line(report, "Declared shortfall 0.01")
      and report.contains("The target can't be met")
  })
}

// St Bede's increase limit is 23,000.
const bede_near_its_cap = Sample {
  ..four_parishes,
  contributions: [12_000, 18_400, 36_000, 27_200],
}

const least_relief: Str = embed "../../test/expected/four-parishes/least-relief.txt"
const relief_fills_a_cap: Str = embed "../../test/expected/four-parishes/relief-fills-a-cap.txt"

const relief_leaves_a_shortfall: Str =
  embed "../../test/expected/four-parishes/relief-leaves-a-shortfall.txt"

test "the least relief doesn't excuse a parish from what the caps cut off" with scenarios {
  with_diocese(four_parishes, () => {
    write_relief("anne,2027,0.01,Flood")
    expect run_command("council d") == CommandResult { stdout: least_relief }
  })
}

test "relief is made up as far as the others' caps allow, and the rest is a shortfall"
    with scenarios {
  with_diocese(bede_near_its_cap, () => {
    write_relief("anne,2027,40,Flood")
    expect run_command("council d") == CommandResult { stdout: relief_fills_a_cap }

    write_relief("anne,2027,40,Flood\ndavid,2027,50,Flood")
    expect run_command("council d") == CommandResult { stdout: relief_leaves_a_shortfall }
  })
}

test "a parish with relief of 0% helps to make up the others' relief" with scenarios {
  with_diocese(four_parishes, () => {
    write_relief("anne,2027,0.01,Flood\nbede,2027,0,Declined")
    expect has_line(
      run_command("council d").stdout,
      "St Bede (bede) 20,000.00 0.00 0.00 2,000.44 22,000.44",
    )
  })
}

test "a statement shows in which round a parish reached its cap" with scenarios {
  with_diocese(bede_near_its_cap, () => {
    write_relief("anne,2027,40,Flood\ndavid,2027,50,Flood")
    bede = unwrapped(run_command("parish d bede").stdout)
    expect bede.contains("6,000.00 x 20,000.00 / 60,000.00.  In the second round")
    expect bede.contains("only what brings it to its increase limit: 23,000.00 - 22,000.00.")

    david = unwrapped(run_command("parish d david").stdout)
    expect david.contains("is at its increase limit, and can take no more.  Relief of 50%")
  })
}

test "the largest amounts are shared exactly, and larger ones are refused" with scenarios {
  with_example(() => {
    set_policy("target", "1000000000000")
    set_policy("caps", `{}`)
    change("returns/2025/holy-family.csv", "404900", "999000000000")
    change("contributions.csv", "44500", "0.01")
    expect run_command("publish d out").exit_code == 0
    expect has_line(run_command("parish d holy-family").stdout, "Contribution 333,000,288,133.33")

    change("returns/2024/st-bede.csv", "246500", "999000000000")
    expect run_command("council d") == refusal(["the amounts add up to more than a trillion"])
  })
}

// The whole reports for one diocese in which most of the rules meet: reversed signs, collections,
// exemptions, a loss, each kind of estimate, a merger, a cap, the minimum, relief and balances.
import server/scenarios { CommandResult, run_command, write_file }
import ./dioceses { with_files }

const files: [(Str, [u8])] = embed "../../test/dioceses/every-rule/"

const comparison: Str = embed "../../test/expected/every-rule/comparison.txt"
const anne: Str = embed "../../test/expected/every-rule/anne.txt"
const bede: Str = embed "../../test/expected/every-rule/bede.txt"
const david: Str = embed "../../test/expected/every-rule/david.txt"
const edmund_revised: Str = embed "../../test/expected/every-rule/edmund-revised.txt"

test "the comparison shows each kind of estimate, and each step" with scenarios {
  with_files(files, () => {
    expect run_command("council d") == CommandResult { stdout: comparison }
  })
}

test "a statement shows reversed signs, collections, exemptions and a loss" with scenarios {
  with_files(files, () => {
    expect run_command("parish d anne") == CommandResult { stdout: anne }
  })
}

test "a parish that has merged gets its successor's statement" with scenarios {
  with_files(files, () => {
    expect run_command("parish d clare") == CommandResult { stdout: bede }
  })
}

test "the statement of a parish that contributes only the minimum has no rounds" with scenarios {
  with_files(files, () => {
    expect run_command("parish d david") == CommandResult { stdout: david }
  })
}

test "a revised statement shows the office's estimate, relief and the bill that stands"
    with scenarios {
  with_files(files, () => {
    write_file(
      "issued.csv",
      "parish,year,contribution\n"
        + "anne,2027,19000.00\nbede,2027,28000.00\ndavid,2027,1000.00\nedmund,2027,12000.00\n",
    )
    expect run_command("parish d edmund --issued issued.csv")
      == CommandResult { stdout: edmund_revised }
  })
}

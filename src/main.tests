// These tests run the real main on a simulated machine.
import server/scenarios { CommandResult, run_command }

const corner_store: [u8] = embed "../examples/corner-store.json"
const corner_store_report: Str = embed "../examples/corner-store.txt"

const tight = """
  \{
    "week_starts": "2027-01-11",
    "budget": 100,
    "minimum_shift_hours": 4,
    "notice": \{"given": "2027-01-11T07:00", "owed_hours": 24, "late_pay_percent": 50},
    "cover": [\{"time": "00:00-24:00", "people": 1}],
    "staff": [
      \{"name": "Ann", "rate": 15, "shifts": ["mon 06:00-14:00"]},
      \{"name": "Ben", "rate": 16, "shifts": ["mon 10:00-14:00"]},
      \{"name": "Cy", "rate": 17}
    ]
  }
  """

fn with_tool(scene: fn()) {
  scenarios.run(main, autostart: false, files: [("store.json", corner_store.utf8_lossy())], scene)
}

test "the example gives the report that's kept beside it" with scenarios {
  with_tool(() => {
    expect run_command("store.json") == CommandResult { stdout: corner_store_report }
  })
}

test "a budget that's out of reach is reported, with exit code 1" with scenarios {
  stdout = """
    Revised roster for the week of 2027-01-11

    Name  Shift                   Was
    Ann   Mon 11 Jan 06:00-14:00
    Ben   removed                 Mon 11 Jan 10:00-14:00

    Hours lost

    Name   Was   Now  Lost  Offered  This week  With recent  Late pay  Saving
    Ann   8:00  8:00  0:00     0:00       0.0%         0.0%      0.00    0.00
    Ben   4:00  0:00  4:00     0:00     100.0%       100.0%     32.00   32.00
    Cy    0:00  0:00  0:00     0:00          -            -      0.00    0.00

    Cost before      184.00
    Saving            32.00
    Cost now         152.00
    Budget           100.00
    Saving not made   52.00

    """
  with_tool(() => {
    expect run_command("", input: tight) == CommandResult { exit_code: 1, stdout }
    expect run_command("-", input: tight) == CommandResult { exit_code: 1, stdout }
  })
}

test "cover that was already short is pointed out" with scenarios {
  gaps = """
    Registers that were already short

    Mon 11 Jan 06:00-10:00  1 too few

    Cost before      184.00
    Saving             0.00
    """
  with_tool(() => {
    result = run_command("", input: tight.replace(`"people": 1`, `"people": 2`))
    expect result.stdout.contains(gaps)
  })
}

test "input that can't be used gives exit code 2, and no report" with scenarios {
  with_tool(() => {
    expect run_command("x")
      == CommandResult { exit_code: 2, stderr: "share-cut: \"x\": no such file or folder\n" }
    expect run_command("", input: tight.replace("Ben", "Ann"))
      == CommandResult { exit_code: 2, stderr: "share-cut: Ann is listed twice\n" }
  })
}

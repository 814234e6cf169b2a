// These tests run the real main on a simulated machine.
import server/scenarios { CommandResult, run_command }

const readme: Str = embed "../README.md"
const small_store: Str = embed "../examples/small-store.json"
const small_store_report: Str = embed "../examples/small-store.txt"
const corner_store: [u8] = embed "../examples/corner-store.json"
const corner_store_report: Str = embed "../examples/corner-store.txt"
const keyholders: Str = embed "../examples/keyholders.json"
const keyholders_report: Str = embed "../examples/keyholders.txt"

const tight = """
  \{
    "week_starts": "2027-01-11",
    "budget": 100,
    "minimum_shift_hours": 4,
    "notice": \{"given": "2027-01-11T07:00", "owed_hours": 24, "late_pay_percent": 50},
    "cover": [\{"time": "00:00-24:00", "people": 1}],
    "staff": [
      \{"name": "Ann", "rate": 15, "shifts": ["mon 06:00-14:00"]},
      \{"name": "Ben", "rate": 16, "shifts": ["mon 10:00-14:00"]},
      \{"name": "Cy", "rate": 17}
    ]
  }
  """

fn with_tool(scene: fn()) {
  scenarios.run(main, autostart: false, files: [("store.json", corner_store.utf8_lossy())], scene)
}

test "the example in README.md runs as shown" with scenarios {
  expect readme.contains(small_store) and readme.contains(small_store_report)
  with_tool(() => {
    expect run_command("", input: small_store) == CommandResult { stdout: small_store_report }
  })
}

test "the example gives the report that's kept beside it" with scenarios {
  with_tool(() => {
    expect run_command("store.json") == CommandResult { stdout: corner_store_report }
  })
}

test "the example with roles gives the report that's kept beside it" with scenarios {
  with_tool(() => {
    expect run_command("", input: keyholders)
      == CommandResult { exit_code: 1, stdout: keyholders_report }
  })
}

test "a budget that's out of reach is reported, with exit code 1" with scenarios {
  stdout = """
    Revised roster for the week of 2027-01-11

    Name  Shift                   Was
    Ann   Mon 11 Jan 06:00-14:00
    Ben   removed                 Mon 11 Jan 10:00-14:00

    Hours lost

    Name   Was   Now  Lost  Offered  This week  With recent  Late pay  Saving
    Ann   8:00  8:00  0:00     0:00       0.0%         0.0%      0.00    0.00
    Ben   4:00  0:00  4:00     0:00     100.0%       100.0%     32.00   32.00
    Cy    0:00  0:00  0:00     0:00          -            -      0.00    0.00

    Registers that were already short

    Mon 11 Jan 14:00-Mon 18 Jan 00:00  1 too few

    Cost before      184.00
    Saving            32.00
    Cost now         152.00
    Budget           100.00
    Saving not made   52.00

    """
  with_tool(() => {
    expect run_command("", input: tight) == CommandResult { exit_code: 1, stdout }
    expect run_command("-", input: tight) == CommandResult { exit_code: 1, stdout }
  })
}

// The search once fell 12.43 short here, since three shifts on Monday have to be cut again
// together.
test "a budget that's only just in reach is met, in either order of the staff" with scenarios {
  var staff: List<Text> = [
    `{"name": "Ann", "rate": 17.79, `
      + `"shifts": ["mon 14:00-22:30", "wed 07:00-13:15", "thu 22:00-06:15", "fri 16:00-22:00"]}`,
    `{"name": "Ben", "rate": 17.67, "shifts": ["sun 06:00-14:00"]}`,
    `{"name": "Cy", "rate": 20.05, "benefit_thresholds": [20, 30], `
      + `"shifts": ["mon 06:00-14:00", "fri 14:00-22:00", "sat 16:00-22:00", "sun 07:00-13:30"]}`,
    `{"name": "Di", "rate": 18.05, `
      + `"shifts": ["mon 22:00-06:00", "wed 06:00-14:00", "thu 06:00-14:00", "sun 11:00-19:15"]}`,
    `{"name": "Eli", "rate": 19.91, "shifts": ["mon 16:00-22:00", "wed 14:00-22:00"]}`,
    `{"name": "Flo", "rate": 14.76, "shifts": ["fri 11:00-19:30"]}`,
  ]
  if each(false, true) { staff.reverse() }

  input = """
    \{"week_starts": "2027-01-11", "minimum_shift_hours": 4, "budget": 1775,
     "cover": [\{"time": "00:00-24:00", "people": 1}, \{"time": "16:00-19:00", "people": 2},
       \{"time": "07:00-09:00", "people": 2, "days": ["mon", "tue", "wed", "thu", "fri"]}],
     "staff": [{staff.join(",")}]}
    """
  with_tool(() => {
    result = run_command("", input: input)
    expect result.exit_code == 0 and result.stdout.ends_with("Saving not made     0.00\n")
  })
}

test "cover that was already short is pointed out" with scenarios {
  gaps = """
    Registers that were already short

    Mon 11 Jan 06:00-10:00             1 too few
    Mon 11 Jan 14:00-Mon 18 Jan 00:00  2 too few

    Cost before      184.00
    Saving             0.00
    """
  with_tool(() => {
    result = run_command("", input: tight.replace(`"people": 1`, `"people": 2`))
    expect result.stdout.contains(gaps)
  })
}

test "input that can't be used gives exit code 2, and no report" with scenarios {
  with_tool(() => {
    expect run_command("x")
      == CommandResult { exit_code: 2, stderr: "share-cut: \"x\": no such file or folder\n" }
    expect run_command("", input: tight.replace("Ben", "Ann"))
      == CommandResult { exit_code: 2, stderr: "share-cut: Ann is listed twice\n" }
  })
}

// How the times in a file are read, and how they're printed.
import server/scenarios { CommandResult }
import ./command { check_command }

test "nine to five isn't read as a shift of 20 hours" with scenarios {
  input = """
    \{"week_starts": "2027-01-11", "budget": 360, "minimum_shift_hours": 4,
     "cover": [], "staff": [
      \{"name": "Ann", "rate": 15, "shifts": ["mon 9:00-5:00"]},
      \{"name": "Ben", "rate": 15, "shifts": ["wed 08:00-16:00", "thu 08:00-16:00"]}]}
    """
  stderr = `share-cut: "staff[0].shifts[0]": would run overnight, since times use the 24-hour `
    + "clock: write 17:00 for 5 pm, or 05:00 for 5 am\n"
  check_command(input, CommandResult { exit_code: 2, stderr })
}

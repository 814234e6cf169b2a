// How the times in a file are read, and how they're printed.
import server/scenarios { CommandResult }
import ./command { check_command }

test "nine to five isn't read as a shift of 20 hours" with scenarios {
  input = """
    \{"week_starts": "2027-01-11", "budget": 360, "minimum_shift_hours": 4,
     "cover": [], "staff": [
      \{"name": "Ann", "rate": 15, "shifts": ["mon 9:00-5:00"]},
      \{"name": "Ben", "rate": 15, "shifts": ["wed 08:00-16:00", "thu 08:00-16:00"]}]}
    """
  stderr = `share-cut: "staff[0].shifts[0]": would run overnight, since times use the 24-hour `
    + "clock: write 17:00 for 5 pm, or 05:00 for 5 am\n"
  check_command(input, CommandResult { exit_code: 2, stderr })
}

test "a shift that ends when the clocks show a time again is marked with the zone" with scenarios {
  input = """
    \{"week_starts": "2027-11-06", "budget": 60, "minimum_shift_hours": 3,
     "time_zone": "America/Chicago", "step_minutes": 60,
     "cover": [
      \{"days": ["sat"], "time": "22:00-01:00", "people": 1}],
     "staff": [
      \{"name": "Ann", "rate": 15, "shifts": ["sat 22:00-06:00"]}]}
    """
  stdout = """
    Revised roster for the week of 2027-11-06

    Name  Shift                       Was
    Ann   Sat 06 Nov 22:00-01:00 CST  Sat 06 Nov 22:00-06:00

    Hours lost

    Name   Was   Now  Lost  Offered  This week  With recent  Late pay  Saving
    Ann   9:00  4:00  5:00     0:00      55.6%        55.6%      0.00   75.00

    Cost before      135.00
    Saving            75.00
    Cost now          60.00
    Budget            60.00
    Saving not made    0.00

    """
  check_command(input, CommandResult { stdout })
}

test "a notice that's given as a date alone counts from that day's first minute" with scenarios {
  input = """
    \{"week_starts": "2027-01-11", "budget": 0, "minimum_shift_hours": 4,
     "notice": \{"given": "2027-01-10", "owed_hours": 32, "late_pay_percent": 100},
     "step_minutes": 60,
     "cover": [],
     "staff": [
      \{"name": "Ann", "rate": 15, "shifts": ["mon 07:59-15:59"]},
      \{"name": "Ben", "rate": 15, "shifts": ["mon 08:00-16:00"]}]}
    """
  stdout = """
    Revised roster for the week of 2027-01-11

    Name  Shift                   Was
    Ann   Mon 11 Jan 07:59-15:59
    Ben   removed                 Mon 11 Jan 08:00-16:00

    Hours lost

    Name   Was   Now  Lost  Offered  This week  With recent  Late pay  Saving
    Ann   8:00  8:00  0:00     0:00       0.0%         0.0%      0.00    0.00
    Ben   8:00  0:00  8:00     0:00     100.0%       100.0%      0.00  120.00

    Cost before      240.00
    Saving           120.00
    Cost now         120.00
    Budget             0.00
    Saving not made  120.00

    """
  check_command(input, CommandResult { exit_code: 1, stdout })
}

test "2:00-10:00 is a morning, while 22:00-6:00 and 09:00-05:00 run overnight" with scenarios {
  input = """
    \{"week_starts": "2027-01-11", "budget": 540, "minimum_shift_hours": 4,
     "cover": [],
     "staff": [
      \{"name": "Ann", "rate": 15,
       "shifts": ["mon 2:00-10:00", "tue 22:00-6:00", "thu 09:00-05:00"]}]}
    """
  stdout = """
    Revised roster for the week of 2027-01-11

    Name  Shift                   Was
    Ann   Mon 11 Jan 02:00-10:00
          Tue 12 Jan 22:00-06:00
          Thu 14 Jan 09:00-05:00

    Hours lost

    Name    Was    Now  Lost  Offered  This week  With recent  Late pay  Saving
    Ann   36:00  36:00  0:00     0:00       0.0%         0.0%      0.00    0.00

    Cost before      540.00
    Saving             0.00
    Cost now         540.00
    Budget           540.00
    Saving not made    0.00

    """
  check_command(input, CommandResult { stdout })
}

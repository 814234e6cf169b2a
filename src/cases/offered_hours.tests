// Volunteers who offer a number of hours.
import server/scenarios { CommandResult }
import ./command { check_command }

test "an offer of hours isn't passed over because someone else's hours save more" with scenarios {
  input = """
    \{"week_starts": "2027-01-11", "budget": 170, "minimum_shift_hours": 4,
     "cover": [\{"days": ["mon"], "time": "08:00-16:00", "people": 1}, \{"days": ["tue"],
     "time": "08:00-12:00", "people": 1}], "staff": [
      \{"name": "Ann", "rate": 15, "shifts": ["mon 08:00-16:00", "tue 08:00-13:00"],
       "volunteer_hours": 4},
      \{"name": "Ben", "rate": 16, "shifts": ["mon 12:00-16:00"]}]}
    """
  stdout = """
    Revised roster for the week of 2027-01-11

    Name  Shift                   Was
    Ann   Mon 11 Jan 08:00-12:00  Mon 11 Jan 08:00-16:00
          Tue 12 Jan 08:00-12:00  Tue 12 Jan 08:00-13:00
    Ben   Mon 11 Jan 12:00-16:00

    Hours lost

    Name    Was   Now  Lost  Offered  This week  With recent  Late pay  Saving
    Ann   13:00  8:00  5:00     4:00      38.5%        38.5%      0.00   75.00
    Ben    4:00  4:00  0:00     0:00       0.0%         0.0%      0.00    0.00

    Cost before      259.00
    Saving            75.00
    Cost now         184.00
    Budget           170.00
    Saving not made   14.00

    """
  check_command(input, CommandResult { exit_code: 1, stdout })
}

test "an offer of hours isn't passed over even where that would meet the budget" with scenarios {
  input = """
    \{"week_starts": "2027-01-11", "budget": 183, "minimum_shift_hours": 4,
     "cover": [\{"days": ["mon"], "time": "08:00-16:00", "people": 1}, \{"days": ["tue"],
     "time": "08:00-12:00", "people": 1}], "staff": [
      \{"name": "Ann", "rate": 15, "shifts": ["mon 08:00-16:00", "tue 08:00-13:00"],
       "volunteer_hours": 4},
      \{"name": "Ben", "rate": 16, "shifts": ["mon 12:00-16:00"]}]}
    """
  stdout = """
    Revised roster for the week of 2027-01-11

    Name  Shift                   Was
    Ann   Mon 11 Jan 08:00-12:00  Mon 11 Jan 08:00-16:00
          Tue 12 Jan 08:00-12:00  Tue 12 Jan 08:00-13:00
    Ben   Mon 11 Jan 12:00-16:00

    Hours lost

    Name    Was   Now  Lost  Offered  This week  With recent  Late pay  Saving
    Ann   13:00  8:00  5:00     4:00      38.5%        38.5%      0.00   75.00
    Ben    4:00  4:00  0:00     0:00       0.0%         0.0%      0.00    0.00

    Cost before      259.00
    Saving            75.00
    Cost now         184.00
    Budget           183.00
    Saving not made    1.00

    """
  check_command(input, CommandResult { exit_code: 1, stdout })
}

// How a cut is shared out when nobody volunteers.
import server/scenarios { CommandResult }
import ./command { check_command, check_file }

test "short shifts are cut as evenly as cover allows" with scenarios {
  input = """
    \{"week_starts": "2027-01-11", "budget": 405, "minimum_shift_hours": 4, "step_minutes": 60,
     "cover": [\{"days": ["mon", "tue", "wed", "thu", "fri"], "time": "08:00-11:00", "people": 1}],
     "staff": [
      \{"name": "Ann", "rate": 15, "shifts": ["tue 08:00-12:00", "wed 08:00-13:00",
       "fri 08:00-12:00"]},
      \{"name": "Ben", "rate": 15, "shifts": ["wed 08:00-12:00", "thu 08:00-13:00"]},
      \{"name": "Cy", "rate": 15, "shifts": ["mon 08:00-12:00", "tue 08:00-12:00",
       "wed 08:00-11:00", "fri 08:00-11:00"]}]}
    """
  stdout = """
    Revised roster for the week of 2027-01-11

    Name  Shift                   Was
    Ann   Tue 12 Jan 08:00-12:00
          Wed 13 Jan 08:00-13:00
          removed                 Fri 15 Jan 08:00-12:00
    Ben   Wed 13 Jan 08:00-12:00
          Thu 14 Jan 08:00-12:00  Thu 14 Jan 08:00-13:00
    Cy    Mon 11 Jan 08:00-12:00
          removed                 Tue 12 Jan 08:00-12:00
          Wed 13 Jan 08:00-11:00
          Fri 15 Jan 08:00-11:00

    Hours lost

    Name    Was    Now  Lost  Offered  This week  With recent  Late pay  Saving
    Ann   13:00   9:00  4:00     0:00      30.8%        30.8%      0.00   60.00
    Ben    9:00   8:00  1:00     0:00      11.1%        11.1%      0.00   15.00
    Cy    14:00  10:00  4:00     0:00      28.6%        28.6%      0.00   60.00

    Cost before      540.00
    Saving           135.00
    Cost now         405.00
    Budget           405.00
    Saving not made    0.00

    """
  check_command(input, CommandResult { stdout })
}

test "a benefit threshold protects only someone who had reached it" with scenarios {
  input = """
    \{"week_starts": "2027-01-11", "budget": 390, "minimum_shift_hours": 3, "step_minutes": 60,
     "cover": [
      \{"days": ["mon", "wed"], "time": "08:00-16:00", "people": 1},
      \{"days": ["tue", "thu"], "time": "08:00-11:00", "people": 1}],
     "staff": [
      \{"name": "Ann", "rate": 15, "shifts": ["mon 08:00-16:00", "tue 08:00-16:00"],
       "benefit_thresholds": [15]},
      \{"name": "Ben", "rate": 15, "shifts": ["wed 08:00-16:00", "thu 08:00-16:00"],
       "benefit_thresholds": [20]}]}
    """
  stdout = """
    Revised roster for the week of 2027-01-11

    Name  Shift                   Was
    Ann   Mon 11 Jan 08:00-16:00
          Tue 12 Jan 08:00-15:00  Tue 12 Jan 08:00-16:00
    Ben   Wed 13 Jan 08:00-16:00
          Thu 14 Jan 08:00-11:00  Thu 14 Jan 08:00-16:00

    Hours lost

    Name    Was    Now  Lost  Offered  This week  With recent  Late pay  Saving
    Ann   16:00  15:00  1:00     0:00       6.3%         6.3%      0.00   15.00
    Ben   16:00  11:00  5:00     0:00      31.3%        31.3%      0.00   75.00

    Cost before      480.00
    Saving            90.00
    Cost now         390.00
    Budget           390.00
    Saving not made    0.00

    """
  check_file(input, CommandResult { stdout })
}

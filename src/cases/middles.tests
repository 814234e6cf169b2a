// Named time in the middle of a shift.
import server/scenarios { CommandResult }
import ./command { check_command }

test "naming time in the middle of a shift doesn't move the cut to another day" with scenarios {
  input = """
    \{"week_starts": "2027-01-11", "budget": 435, "minimum_shift_hours": 4,
     "cover": [\{"days": ["tue"], "time": "08:00-17:00", "people": 1}, \{"days": ["thu"],
     "time": "08:00-12:00", "people": 1}], "staff": [
      \{"name": "Ann", "rate": 15, "shifts": ["mon 08:00-17:00", "fri 08:00-17:00"],
       "volunteer_times": ["fri 13:00-16:00"]},
      \{"name": "Ben", "rate": 15, "shifts": ["tue 08:00-17:00", "thu 08:00-17:00"]}]}
    """
  stdout = """
    Revised roster for the week of 2027-01-11

    Name  Shift                   Was
    Ann   Mon 11 Jan 08:00-17:00
          Fri 15 Jan 08:00-13:00  Fri 15 Jan 08:00-17:00
    Ben   Tue 12 Jan 08:00-17:00
          Thu 14 Jan 08:00-14:00  Thu 14 Jan 08:00-17:00

    Hours lost

    Name    Was    Now  Lost  Offered  This week  With recent  Late pay  Saving
    Ann   18:00  14:00  4:00     3:00      22.2%        22.2%      0.00   60.00
    Ben   18:00  15:00  3:00     0:00      16.7%        16.7%      0.00   45.00

    Cost before      540.00
    Saving           105.00
    Cost now         435.00
    Budget           435.00
    Saving not made    0.00

    """
  check_command(input, CommandResult { stdout })
}

test "naming time that stops a minute short of a shift's end doesn't move the cut" with scenarios {
  input = """
    \{"week_starts": "2027-01-11", "budget": 390, "minimum_shift_hours": 4,
     "cover": [\{"days": ["tue"], "time": "16:00-24:00", "people": 1}, \{"days": ["thu"],
     "time": "16:00-20:00", "people": 1}], "staff": [
      \{"name": "Ann", "rate": 15, "shifts": ["mon 16:00-24:00", "fri 16:00-24:00"],
       "volunteer_times": ["fri 20:00-23:59"]},
      \{"name": "Ben", "rate": 15, "shifts": ["tue 16:00-24:00", "thu 16:00-24:00"]}]}
    """
  stdout = """
    Revised roster for the week of 2027-01-11

    Name  Shift                   Was
    Ann   Mon 11 Jan 16:00-00:00
          Fri 15 Jan 16:00-20:00  Fri 15 Jan 16:00-00:00
    Ben   Tue 12 Jan 16:00-00:00
          Thu 14 Jan 16:00-22:00  Thu 14 Jan 16:00-00:00

    Hours lost

    Name    Was    Now  Lost  Offered  This week  With recent  Late pay  Saving
    Ann   16:00  12:00  4:00     3:59      25.0%        25.0%      0.00   60.00
    Ben   16:00  14:00  2:00     0:00      12.5%        12.5%      0.00   30.00

    Cost before      480.00
    Saving            90.00
    Cost now         390.00
    Budget           390.00
    Saving not made    0.00

    """
  check_command(input, CommandResult { stdout })
}

test "reaching named time in the middle of a shift can miss a budget that's in reach"
    with scenarios {
  input = """
    \{"week_starts": "2027-01-11", "budget": 180, "minimum_shift_hours": 4, "step_minutes": 60,
     "cover": [
      \{"days": ["mon"], "time": "08:00-16:00", "people": 1},
      \{"days": ["tue"], "time": "08:00-12:00", "people": 1}],
     "staff": [
      \{"name": "Ann", "rate": 15, "shifts": ["mon 08:00-16:00", "tue 08:00-14:00"],
       "volunteer_times": ["mon 12:00-15:00"]},
      \{"name": "Ben", "rate": 16, "shifts": ["mon 12:00-16:00"]}]}
    """
  stdout = """
    Revised roster for the week of 2027-01-11

    Name  Shift                   Was
    Ann   Mon 11 Jan 08:00-12:00  Mon 11 Jan 08:00-16:00
          Tue 12 Jan 08:00-12:00  Tue 12 Jan 08:00-14:00
    Ben   Mon 11 Jan 12:00-16:00

    Hours lost

    Name    Was   Now  Lost  Offered  This week  With recent  Late pay  Saving
    Ann   14:00  8:00  6:00     3:00      42.9%        42.9%      0.00   90.00
    Ben    4:00  4:00  0:00     0:00       0.0%         0.0%      0.00    0.00

    Cost before      274.00
    Saving            90.00
    Cost now         184.00
    Budget           180.00
    Saving not made    4.00

    """
  check_command(input, CommandResult { exit_code: 1, stdout })
}

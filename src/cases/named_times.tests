// Volunteers who name the times that they'd like off.
import server/scenarios { CommandResult }
import ./command { check_command }

test "a volunteer who names Friday afternoon gets it off" with scenarios {
  input = """
    \{"week_starts": "2027-01-11", "budget": 512, "minimum_shift_hours": 4, "step_minutes": 60,
     "cover": [
      \{"time": "08:00-17:00", "people": 1, "days": ["mon", "fri"]}],
     "staff": [
      \{"name": "Ann", "rate": 16, "shifts": ["mon 08:00-17:00", "fri 08:00-17:00"],
       "volunteer_times": ["fri 13:00-18:00"]},
      \{"name": "Ben", "rate": 16, "shifts": ["mon 08:00-17:00", "fri 08:00-17:00"]}]}
    """
  stdout = """
    Revised roster for the week of 2027-01-11

    Name  Shift                   Was
    Ann   Mon 11 Jan 08:00-17:00
          Fri 15 Jan 08:00-13:00  Fri 15 Jan 08:00-17:00
    Ben   Mon 11 Jan 08:00-17:00
          Fri 15 Jan 08:00-17:00

    Hours lost

    Name    Was    Now  Lost  Offered  This week  With recent  Late pay  Saving
    Ann   18:00  14:00  4:00     4:00      22.2%        22.2%      0.00   64.00
    Ben   18:00  18:00  0:00     0:00       0.0%         0.0%      0.00    0.00

    Cost before      576.00
    Saving            64.00
    Cost now         512.00
    Budget           512.00
    Saving not made    0.00

    """
  check_command(input, CommandResult { stdout })
}

test "only as much named time is taken as the budget needs" with scenarios {
  input = """
    \{"week_starts": "2027-01-11", "budget": 544, "minimum_shift_hours": 4, "step_minutes": 60,
     "cover": [
      \{"time": "08:00-17:00", "people": 1, "days": ["mon", "fri"]}],
     "staff": [
      \{"name": "Ann", "rate": 16, "shifts": ["mon 08:00-17:00", "fri 08:00-17:00"],
       "volunteer_times": ["fri 13:00-18:00"], "volunteer_hours": 0},
      \{"name": "Ben", "rate": 16, "shifts": ["mon 08:00-17:00", "fri 08:00-17:00"],
       "volunteer_times": []}]}
    """
  stdout = """
    Revised roster for the week of 2027-01-11

    Name  Shift                   Was
    Ann   Mon 11 Jan 08:00-17:00
          Fri 15 Jan 08:00-15:00  Fri 15 Jan 08:00-17:00
    Ben   Mon 11 Jan 08:00-17:00
          Fri 15 Jan 08:00-17:00

    Hours lost

    Name    Was    Now  Lost  Offered  This week  With recent  Late pay  Saving
    Ann   18:00  16:00  2:00     4:00      11.1%        11.1%      0.00   32.00
    Ben   18:00  18:00  0:00     0:00       0.0%         0.0%      0.00    0.00

    Cost before      576.00
    Saving            32.00
    Cost now         544.00
    Budget           544.00
    Saving not made    0.00

    """
  check_command(input, CommandResult { stdout })
}

test "a named day off takes both parts of a shift, and overlapping times count once"
    with scenarios {
  input = """
    \{"week_starts": "2027-01-11", "budget": 368, "minimum_shift_hours": 4, "step_minutes": 60,
     "cover": [
      \{"time": "08:00-16:00", "people": 2, "days": ["mon"]},
      \{"time": "08:00-14:00", "people": 1, "days": ["wed"]}],
     "staff": [
      \{"name": "Ann", "rate": 16, "shifts": ["mon 08:00-16:00", "wed 08:00-12:00"],
       "off_register_shifts": ["wed 12:00-14:00"], "volunteer_times": ["wed 00:00-24:00",
       "wed 06:00-10:00", "thu 08:00-16:00"]},
      \{"name": "Ben", "rate": 16, "shifts": ["mon 08:00-16:00", "wed 08:00-16:00"]}]}
    """
  stdout = """
    Revised roster for the week of 2027-01-11

    Name  Shift                   Was
    Ann   Mon 11 Jan 08:00-16:00
          removed                 Wed 13 Jan 08:00-12:00
          removed                 Wed 13 Jan 12:00-14:00 off register
    Ben   Mon 11 Jan 08:00-16:00
          Wed 13 Jan 08:00-15:00  Wed 13 Jan 08:00-16:00

    Hours lost

    Name    Was    Now  Lost  Offered  This week  With recent  Late pay  Saving
    Ann   14:00   8:00  6:00     6:00      42.9%        42.9%      0.00   96.00
    Ben   16:00  15:00  1:00     0:00       6.3%         6.3%      0.00   16.00

    Cost before      480.00
    Saving           112.00
    Cost now         368.00
    Budget           368.00
    Saving not made    0.00

    """
  check_command(input, CommandResult { stdout })
}

test "someone whose share is more than their named time loses that time first" with scenarios {
  input = """
    \{"week_starts": "2027-01-11", "budget": 512, "minimum_shift_hours": 4, "step_minutes": 60,
     "cover": [
      \{"time": "08:00-14:00", "people": 1, "days": ["mon", "tue"]},
      \{"time": "08:00-17:00", "people": 1, "days": ["wed"]},
      \{"time": "08:00-16:00", "people": 1, "days": ["fri"]}],
     "staff": [
      \{"name": "Ann", "rate": 16, "shifts": ["mon 08:00-17:00", "fri 08:00-17:00"],
       "volunteer_times": ["fri 16:00-17:00"]},
      \{"name": "Ben", "rate": 16, "shifts": ["tue 08:00-17:00", "wed 08:00-17:00"]}]}
    """
  stdout = """
    Revised roster for the week of 2027-01-11

    Name  Shift                   Was
    Ann   Mon 11 Jan 08:00-16:00  Mon 11 Jan 08:00-17:00
          Fri 15 Jan 08:00-16:00  Fri 15 Jan 08:00-17:00
    Ben   Tue 12 Jan 08:00-15:00  Tue 12 Jan 08:00-17:00
          Wed 13 Jan 08:00-17:00

    Hours lost

    Name    Was    Now  Lost  Offered  This week  With recent  Late pay  Saving
    Ann   18:00  16:00  2:00     1:00      11.1%        11.1%      0.00   32.00
    Ben   18:00  16:00  2:00     0:00      11.1%        11.1%      0.00   32.00

    Cost before      576.00
    Saving            64.00
    Cost now         512.00
    Budget           512.00
    Saving not made    0.00

    """
  check_command(input, CommandResult { stdout })
}

test "named times rank equally with an offer of hours" with scenarios {
  input = """
    \{"week_starts": "2027-01-11", "budget": 448, "minimum_shift_hours": 4, "step_minutes": 60,
     "cover": [
      \{"time": "08:00-16:00", "people": 1, "days": ["mon"]},
      \{"time": "08:00-13:00", "people": 1, "days": ["tue"]}],
     "staff": [
      \{"name": "Ann", "rate": 16, "shifts": ["mon 08:00-16:00"],
       "volunteer_times": ["mon 06:00-11:00"]},
      \{"name": "Ben", "rate": 16, "shifts": ["tue 08:00-16:00"], "volunteer_hours": 3},
      \{"name": "Cy", "rate": 16, "shifts": ["mon 08:00-16:00", "wed 08:00-16:00"]}]}
    """
  stdout = """
    Revised roster for the week of 2027-01-11

    Name  Shift                   Was
    Ann   Mon 11 Jan 10:00-16:00  Mon 11 Jan 08:00-16:00
    Ben   Tue 12 Jan 08:00-14:00  Tue 12 Jan 08:00-16:00
    Cy    Mon 11 Jan 08:00-16:00
          Wed 13 Jan 08:00-16:00

    Hours lost

    Name    Was    Now  Lost  Offered  This week  With recent  Late pay  Saving
    Ann    8:00   6:00  2:00     3:00      25.0%        25.0%      0.00   32.00
    Ben    8:00   6:00  2:00     3:00      25.0%        25.0%      0.00   32.00
    Cy    16:00  16:00  0:00     0:00       0.0%         0.0%      0.00    0.00

    Cost before      512.00
    Saving            64.00
    Cost now         448.00
    Budget           448.00
    Saving not made    0.00

    """
  check_command(input, CommandResult { stdout })
}

test "named time is taken in whole steps, with late pay" with scenarios {
  input = """
    \{"week_starts": "2027-01-11", "budget": 224, "minimum_shift_hours": 4, "step_minutes": 60,
     "notice": \{"given": "2027-01-11T09:00", "owed_hours": 24, "late_pay_percent": 50},
     "cover": [
      \{"time": "08:00-14:00", "people": 1, "days": ["fri"]}],
     "staff": [
      \{"name": "Ann", "rate": 16, "shifts": ["mon 22:00-06:00"],
       "volunteer_times": ["tue 03:30-09:00"]},
      \{"name": "Ben", "rate": 16, "shifts": ["fri 08:00-16:00"]}]}
    """
  stdout = """
    Revised roster for the week of 2027-01-11

    Name  Shift                   Was
    Ann   Mon 11 Jan 22:00-04:00  Mon 11 Jan 22:00-06:00
    Ben   Fri 15 Jan 08:00-15:00  Fri 15 Jan 08:00-16:00

    Hours lost

    Name   Was   Now  Lost  Offered  This week  With recent  Late pay  Saving
    Ann   8:00  6:00  2:00     2:30      25.0%        25.0%     16.00   16.00
    Ben   8:00  7:00  1:00     0:00      12.5%        12.5%      0.00   16.00

    Cost before      256.00
    Saving            32.00
    Cost now         224.00
    Budget           224.00
    Saving not made    0.00

    """
  check_command(input, CommandResult { stdout })
}

test "a volunteer with both times and hours is refused" with scenarios {
  input = """
    \{"week_starts": "2027-01-11", "budget": 256, "minimum_shift_hours": 4, "step_minutes": 60,
     "cover": [],
     "staff": [
      \{"name": "Ann", "rate": 16, "shifts": ["mon 08:00-17:00", "fri 08:00-17:00"],
       "volunteer_times": ["fri 13:00-17:00"], "volunteer_hours": 2}]}
    """
  stderr = "share-cut: Ann can't have both volunteer_times and volunteer_hours\n"
  check_command(input, CommandResult { exit_code: 2, stderr })
}

test "a period that starts before midnight names the end of the week's last night" with scenarios {
  input = """
    \{"week_starts": "2027-01-11", "budget": 195, "minimum_shift_hours": 4,
     "cover": [],
     "staff": [
      \{"name": "Ann", "rate": 15, "shifts": ["sun 22:00-06:00"],
       "volunteer_times": ["sun 23:59-06:00"]},
      \{"name": "Ben", "rate": 15, "shifts": ["tue 08:00-16:00"]}]}
    """
  stdout = """
    Revised roster for the week of 2027-01-11

    Name  Shift                   Was
    Ann   Sun 17 Jan 22:00-03:00  Sun 17 Jan 22:00-06:00
    Ben   Tue 12 Jan 08:00-16:00

    Hours lost

    Name   Was   Now  Lost  Offered  This week  With recent  Late pay  Saving
    Ann   8:00  5:00  3:00     6:01      37.5%        37.5%      0.00   45.00
    Ben   8:00  8:00  0:00     0:00       0.0%         0.0%      0.00    0.00

    Cost before      240.00
    Saving            45.00
    Cost now         195.00
    Budget           195.00
    Saving not made    0.00

    """
  check_command(input, CommandResult { stdout })
}

// How cover that was already short is reported.
import server/scenarios { CommandResult }
import ./command { check_command }

test "an unstaffed Sunday is reported, and so is a late opening on Monday" with scenarios {
  input = """
    \{"week_starts": "2027-01-11", "budget": 720, "minimum_shift_hours": 4,
     "cover": [\{"time": "06:00-14:00", "people": 1}], "staff": [
      \{"name": "Ann", "rate": 16, "shifts": ["mon 09:00-14:00", "tue 06:00-14:00",
       "wed 06:00-14:00", "thu 06:00-14:00", "fri 06:00-14:00", "sat 06:00-14:00"]}]}
    """
  stdout = """
    Revised roster for the week of 2027-01-11

    Name  Shift                   Was
    Ann   Mon 11 Jan 09:00-14:00
          Tue 12 Jan 06:00-14:00
          Wed 13 Jan 06:00-14:00
          Thu 14 Jan 06:00-14:00
          Fri 15 Jan 06:00-14:00
          Sat 16 Jan 06:00-14:00

    Hours lost

    Name    Was    Now  Lost  Offered  This week  With recent  Late pay  Saving
    Ann   45:00  45:00  0:00     0:00       0.0%         0.0%      0.00    0.00

    Registers that were already short

    Mon 11 Jan 06:00-09:00  1 too few
    Sun 17 Jan 06:00-14:00  1 too few

    Cost before      720.00
    Saving             0.00
    Cost now         720.00
    Budget           720.00
    Saving not made    0.00

    """
  check_command(input, CommandResult { stdout })
}

test "a store that never closes isn't warned of the hours that last week's night covers"
    with scenarios {
  input = """
    \{"week_starts": "2027-01-11", "budget": 2560, "minimum_shift_hours": 4,
     "cover": [\{"time": "00:00-24:00", "people": 1}], "staff": [
      \{"name": "Ann", "rate": 16, "shifts": ["mon 06:00-14:00", "tue 06:00-14:00",
       "wed 06:00-14:00", "thu 06:00-14:00", "fri 06:00-14:00", "sat 06:00-14:00",
       "sun 06:00-14:00"]},
      \{"name": "Ben", "rate": 16, "shifts": ["mon 14:00-22:00", "tue 14:00-22:00",
       "wed 14:00-22:00", "thu 14:00-22:00", "fri 14:00-22:00", "sat 14:00-22:00",
       "sun 14:00-22:00"]},
      \{"name": "Cy", "rate": 16, "shifts": ["mon 22:00-06:00", "tue 22:00-06:00",
       "wed 22:00-06:00", "thu 22:00-06:00", "fri 22:00-06:00", "sat 22:00-06:00"]}]}
    """
  stdout = """
    Revised roster for the week of 2027-01-11

    Name  Shift                   Was
    Ann   Mon 11 Jan 06:00-14:00
          Tue 12 Jan 06:00-14:00
          Wed 13 Jan 06:00-14:00
          Thu 14 Jan 06:00-14:00
          Fri 15 Jan 06:00-14:00
          Sat 16 Jan 06:00-14:00
          Sun 17 Jan 06:00-14:00
    Ben   Mon 11 Jan 14:00-22:00
          Tue 12 Jan 14:00-22:00
          Wed 13 Jan 14:00-22:00
          Thu 14 Jan 14:00-22:00
          Fri 15 Jan 14:00-22:00
          Sat 16 Jan 14:00-22:00
          Sun 17 Jan 14:00-22:00
    Cy    Mon 11 Jan 22:00-06:00
          Tue 12 Jan 22:00-06:00
          Wed 13 Jan 22:00-06:00
          Thu 14 Jan 22:00-06:00
          Fri 15 Jan 22:00-06:00
          Sat 16 Jan 22:00-06:00

    Hours lost

    Name    Was    Now  Lost  Offered  This week  With recent  Late pay  Saving
    Ann   56:00  56:00  0:00     0:00       0.0%         0.0%      0.00    0.00
    Ben   56:00  56:00  0:00     0:00       0.0%         0.0%      0.00    0.00
    Cy    48:00  48:00  0:00     0:00       0.0%         0.0%      0.00    0.00

    Registers that were already short

    Sun 17 Jan 22:00-00:00  1 too few

    Cost before      2560.00
    Saving              0.00
    Cost now         2560.00
    Budget           2560.00
    Saving not made     0.00

    """
  check_command(input, CommandResult { stdout })
}

test "other cover that was already short is listed by kind, and then by time" with scenarios {
  input = """
    \{"week_starts": "2027-01-11", "budget": 192, "minimum_shift_hours": 4, "step_minutes": 60,
     "cover": [
      \{"time": "12:00-14:00", "people": 1, "days": ["mon"], "role": "Alcohol", "in_store": false},
      \{"time": "06:00-15:00", "people": 1, "days": ["mon"]},
      \{"time": "06:00-14:00", "people": 1, "days": ["mon"], "role": "keys", "in_store": true},
      \{"time": "07:00-10:00", "people": 2, "days": ["mon"], "role": "Keys", "in_store": true}],
     "staff": [
      \{"name": "Ann", "rate": 16, "roles": ["keys", "KEYS"], "shifts": ["mon 08:00-14:00"]},
      \{"name": "Ben", "rate": 16, "shifts": ["mon 06:00-14:00"]},
      \{"name": "Cy", "rate": 16, "roles": ["alcohol"], "shifts": []}]}
    """
  stdout = """
    Revised roster for the week of 2027-01-11

    Name  Shift                   Was
    Ann   Mon 11 Jan 08:00-14:00
    Ben   Mon 11 Jan 06:00-12:00  Mon 11 Jan 06:00-14:00

    Hours lost

    Name   Was   Now  Lost  Offered  This week  With recent  Late pay  Saving
    Ann   6:00  6:00  0:00     0:00       0.0%         0.0%      0.00    0.00
    Ben   8:00  6:00  2:00     0:00      25.0%        25.0%      0.00   32.00
    Cy    0:00  0:00  0:00     0:00          -            -      0.00    0.00

    Registers that were already short

    Mon 11 Jan 14:00-15:00  1 too few

    Other cover that was already short

    Mon 11 Jan 12:00-14:00  1 too few  Alcohol on register
    Mon 11 Jan 06:00-07:00  1 too few  keys in store
    Mon 11 Jan 07:00-08:00  2 too few  keys in store
    Mon 11 Jan 08:00-10:00  1 too few  keys in store

    Cost before      224.00
    Saving            32.00
    Cost now         192.00
    Budget           192.00
    Saving not made    0.00

    """
  check_command(input, CommandResult { stdout })
}

test "each kind of cover has its own start to the week" with scenarios {
  input = """
    \{"week_starts": "2027-01-11", "budget": 208, "minimum_shift_hours": 4, "step_minutes": 60,
     "cover": [
      \{"time": "06:00-14:00", "people": 1, "days": ["mon"]},
      \{"time": "22:00-07:00", "people": 1, "days": ["sun"], "role": "keys", "in_store": true},
      \{"time": "08:00-10:00", "people": 1, "days": ["mon"], "role": "keys"}],
     "staff": [
      \{"name": "Ann", "rate": 16, "roles": ["keys"], "shifts": ["mon 09:00-14:00"]},
      \{"name": "Ben", "rate": 16, "shifts": ["sun 22:00-06:00"]}]}
    """
  stdout = """
    Revised roster for the week of 2027-01-11

    Name  Shift                   Was
    Ann   Mon 11 Jan 09:00-14:00
    Ben   Sun 17 Jan 22:00-06:00

    Hours lost

    Name   Was   Now  Lost  Offered  This week  With recent  Late pay  Saving
    Ann   5:00  5:00  0:00     0:00       0.0%         0.0%      0.00    0.00
    Ben   8:00  8:00  0:00     0:00       0.0%         0.0%      0.00    0.00

    Registers that were already short

    Mon 11 Jan 06:00-09:00  1 too few

    Other cover that was already short

    Sun 17 Jan 22:00-06:00  1 too few  keys in store
    Mon 11 Jan 08:00-09:00  1 too few  keys on register

    Cost before      208.00
    Saving             0.00
    Cost now         208.00
    Budget           208.00
    Saving not made    0.00

    """
  check_command(input, CommandResult { stdout })
}

// Cover by a role, or anywhere in the store, and the shifts that are kept for it.
import server/scenarios { CommandResult }
import ./command { check_command }

test "a volunteer who holds the only keys stays until closing" with scenarios {
  input = """
    \{"week_starts": "2027-01-11", "budget": 208, "minimum_shift_hours": 4, "step_minutes": 60,
     "cover": [
      \{"time": "14:00-22:00", "people": 1, "days": ["mon"]},
      \{"time": "15:00-22:00", "people": 1, "days": ["mon"], "role": "keys", "in_store": true}],
     "staff": [
      \{"name": "Ann", "rate": 16, "roles": ["keys"], "shifts": ["mon 14:00-22:00"],
       "volunteer_hours": 4},
      \{"name": "Ben", "rate": 16, "shifts": ["mon 14:00-22:00"]}]}
    """
  stdout = """
    Revised roster for the week of 2027-01-11

    Name  Shift                   Was
    Ann   Mon 11 Jan 15:00-22:00  Mon 11 Jan 14:00-22:00
    Ben   Mon 11 Jan 14:00-20:00  Mon 11 Jan 14:00-22:00

    Hours lost

    Name   Was   Now  Lost  Offered  This week  With recent  Late pay  Saving
    Ann   8:00  7:00  1:00     4:00      12.5%        12.5%      0.00   16.00
    Ben   8:00  6:00  2:00     0:00      25.0%        25.0%      0.00   32.00

    Cost before      256.00
    Saving            48.00
    Cost now         208.00
    Budget           208.00
    Saving not made    0.00

    """
  check_command(input, CommandResult { stdout })
}

test "two keyholders lose only their overlap" with scenarios {
  input = """
    \{"week_starts": "2027-01-11", "budget": 352, "minimum_shift_hours": 4, "step_minutes": 60,
     "cover": [
      \{"time": "06:00-22:00", "people": 1, "days": ["mon"]},
      \{"time": "09:00-12:00", "people": 2, "days": ["mon"]},
      \{"time": "06:00-22:00", "people": 1, "days": ["mon"], "role": "keys", "in_store": true}],
     "staff": [
      \{"name": "Ann", "rate": 16, "roles": ["keys"], "shifts": ["mon 06:00-15:00"]},
      \{"name": "Ben", "rate": 16, "roles": ["Keys", "first aid"], "shifts": ["mon 13:00-22:00"]},
      \{"name": "Cy", "rate": 16, "shifts": ["mon 09:00-18:00"]}]}
    """
  stdout = """
    Revised roster for the week of 2027-01-11

    Name  Shift                   Was
    Ann   Mon 11 Jan 06:00-14:00  Mon 11 Jan 06:00-15:00
    Ben   Mon 11 Jan 14:00-22:00  Mon 11 Jan 13:00-22:00
    Cy    Mon 11 Jan 09:00-15:00  Mon 11 Jan 09:00-18:00

    Hours lost

    Name   Was   Now  Lost  Offered  This week  With recent  Late pay  Saving
    Ann   9:00  8:00  1:00     0:00      11.1%        11.1%      0.00   16.00
    Ben   9:00  8:00  1:00     0:00      11.1%        11.1%      0.00   16.00
    Cy    9:00  6:00  3:00     0:00      33.3%        33.3%      0.00   48.00

    Cost before      432.00
    Saving            80.00
    Cost now         352.00
    Budget           352.00
    Saving not made    0.00

    """
  check_command(input, CommandResult { stdout })
}

test "a keyholder who's stocking counts in the store, and not on the registers" with scenarios {
  input = """
    \{"week_starts": "2027-01-11", "budget": 192, "minimum_shift_hours": 4, "step_minutes": 60,
     "cover": [
      \{"time": "14:00-22:00", "people": 1, "days": ["mon"]},
      \{"time": "14:00-22:00", "people": 1, "days": ["mon"], "role": "keys", "in_store": true},
      \{"time": "14:00-22:00", "people": 1, "days": ["mon"], "role": "alcohol"}],
     "staff": [
      \{"name": "Ann", "rate": 16, "roles": ["keys", "alcohol"], "shifts": ["mon 14:00-18:00"],
       "off_register_shifts": ["mon 18:00-22:00"]},
      \{"name": "Ben", "rate": 16, "roles": ["alcohol"], "shifts": ["mon 14:00-22:00"]},
      \{"name": "Cy", "rate": 16, "shifts": ["mon 14:00-22:00"]}]}
    """
  stdout = """
    Revised roster for the week of 2027-01-11

    Name  Shift                                Was
    Ann   Mon 11 Jan 14:00-18:00
          Mon 11 Jan 18:00-22:00 off register
    Ben   Mon 11 Jan 18:00-22:00               Mon 11 Jan 14:00-22:00
    Cy    removed                              Mon 11 Jan 14:00-22:00

    Hours lost

    Name   Was   Now  Lost  Offered  This week  With recent  Late pay  Saving
    Ann   8:00  8:00  0:00     0:00       0.0%         0.0%      0.00    0.00
    Ben   8:00  4:00  4:00     0:00      50.0%        50.0%      0.00   64.00
    Cy    8:00  0:00  8:00     0:00     100.0%       100.0%      0.00  128.00

    Cost before      384.00
    Saving           192.00
    Cost now         192.00
    Budget           192.00
    Saving not made    0.00

    """
  check_command(input, CommandResult { stdout })
}

test "cover by a role that nobody holds is refused" with scenarios {
  input = """
    \{"week_starts": "2027-01-11", "budget": 100, "minimum_shift_hours": 4, "step_minutes": 60,
     "cover": [
      \{"time": "06:00-14:00", "people": 1, "days": ["mon"], "role": "kyes"}],
     "staff": [
      \{"name": "Ann", "rate": 16, "roles": ["keys"], "shifts": ["mon 06:00-14:00"]}]}
    """
  stderr = "share-cut: cover needs the role kyes, which nobody holds\n"
  check_command(input, CommandResult { exit_code: 2, stderr })
}

test "a stocker is kept so that the cashier isn't alone after dark" with scenarios {
  input = """
    \{"week_starts": "2027-01-11", "budget": 160, "minimum_shift_hours": 4, "step_minutes": 60,
     "cover": [
      \{"time": "14:00-22:00", "people": 1, "days": ["mon"]},
      \{"time": "20:00-22:00", "people": 2, "days": ["mon"], "in_store": true}],
     "staff": [
      \{"name": "Ann", "rate": 16, "shifts": ["mon 14:00-22:00"]},
      \{"name": "Ben", "rate": 16, "shifts": [], "off_register_shifts": ["mon 14:00-22:00"]}]}
    """
  stdout = """
    Revised roster for the week of 2027-01-11

    Name  Shift                                Was
    Ann   Mon 11 Jan 14:00-22:00
    Ben   Mon 11 Jan 18:00-22:00 off register  Mon 11 Jan 14:00-22:00 off register

    Hours lost

    Name   Was   Now  Lost  Offered  This week  With recent  Late pay  Saving
    Ann   8:00  8:00  0:00     0:00       0.0%         0.0%      0.00    0.00
    Ben   8:00  4:00  4:00     0:00      50.0%        50.0%      0.00   64.00

    Shifts kept for other cover

    Ben  Mon 11 Jan 18:00-22:00  in store

    Cost before      256.00
    Saving            64.00
    Cost now         192.00
    Budget           160.00
    Saving not made   32.00

    """
  check_command(input, CommandResult { exit_code: 1, stdout })
}

test "a shift is listed as kept for other cover only if no other rule keeps it" with scenarios {
  input = """
    \{"week_starts": "2027-01-11", "budget": 1000, "minimum_shift_hours": 4, "step_minutes": 60,
     "notice": \{"given": "2027-01-11T09:00", "owed_hours": 24, "late_pay_percent": 50},
     "cover": [
      \{"time": "06:00-14:00", "people": 1, "days": ["mon", "tue", "wed", "thu", "fri"]},
      \{"time": "09:00-11:00", "people": 1, "days": ["tue"], "role": "alcohol"},
      \{"time": "06:00-14:00", "people": 1, "days": ["mon", "tue", "wed", "thu", "fri"],
       "role": "keys", "in_store": true}],
     "staff": [
      \{"name": "Ann", "rate": 16, "roles": ["keys", "alcohol"], "shifts": ["mon 06:00-14:00",
       "tue 06:00-12:00"], "off_register_shifts": ["tue 12:00-15:00"]},
      \{"name": "Ben", "rate": 16, "shifts": ["mon 06:00-14:00", "tue 06:00-14:00",
       "wed 06:00-14:00", "fri 06:00-14:00"], "guaranteed_hours": 32},
      \{"name": "Cy", "rate": 16, "roles": ["keys"], "shifts": ["wed 06:00-14:00"],
       "guaranteed_hours": 8},
      \{"name": "Di", "rate": 16, "roles": ["keys"], "shifts": ["thu 06:00-14:00",
       "fri 06:00-14:00"]}]}
    """
  stdout = """
    Revised roster for the week of 2027-01-11

    Name  Shift                                Was
    Ann   Mon 11 Jan 06:00-14:00
          Tue 12 Jan 06:00-12:00
          Tue 12 Jan 12:00-14:00 off register  Tue 12 Jan 12:00-15:00 off register
    Ben   Mon 11 Jan 06:00-14:00
          Tue 12 Jan 06:00-14:00
          Wed 13 Jan 06:00-14:00
          Fri 15 Jan 06:00-14:00
    Cy    Wed 13 Jan 06:00-14:00
    Di    Thu 14 Jan 06:00-14:00
          Fri 15 Jan 06:00-14:00

    Hours lost

    Name    Was    Now  Lost  Offered  This week  With recent  Late pay  Saving
    Ann   17:00  16:00  1:00     0:00       5.9%         5.9%      8.00    8.00
    Ben   32:00  32:00  0:00     0:00       0.0%         0.0%      0.00    0.00
    Cy     8:00   8:00  0:00     0:00       0.0%         0.0%      0.00    0.00
    Di    16:00  16:00  0:00     0:00       0.0%         0.0%      0.00    0.00

    Shifts kept for other cover

    Ann  Tue 12 Jan 06:00-14:00  alcohol on register, keys in store
    Di   Fri 15 Jan 06:00-14:00  keys in store

    Cost before      1168.00
    Saving              8.00
    Cost now         1160.00
    Budget           1000.00
    Saving not made   160.00

    """
  check_command(input, CommandResult { exit_code: 1, stdout })
}

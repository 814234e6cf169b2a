// Shifts that are partly off the registers.
import server/scenarios { CommandResult }
import ./command { check_command }

test "register work followed by stocking is one shift" with scenarios {
  input = """
    \{"week_starts": "2027-01-11", "budget": 112, "minimum_shift_hours": 4,
     "cover": [\{"time": "06:00-12:00", "people": 1, "days": ["mon"]}], "staff": [
      \{"name": "Ann", "rate": 16, "shifts": ["mon 06:00-12:00"],
       "off_register_shifts": ["mon 12:00-14:00"]}]}
    """
  stdout = """
    Revised roster for the week of 2027-01-11

    Name  Shift                                Was
    Ann   Mon 11 Jan 06:00-12:00
          Mon 11 Jan 12:00-13:00 off register  Mon 11 Jan 12:00-14:00 off register

    Hours lost

    Name   Was   Now  Lost  Offered  This week  With recent  Late pay  Saving
    Ann   8:00  7:00  1:00     0:00      12.5%        12.5%      0.00   16.00

    Cost before      128.00
    Saving            16.00
    Cost now         112.00
    Budget           112.00
    Saving not made    0.00

    """
  check_command(input, CommandResult { stdout })
}

test "a shave may take a whole part, but never one from the middle" with scenarios {
  input = """
    \{"week_starts": "2027-01-11", "budget": 150, "minimum_shift_hours": 4,
     "cover": [\{"time": "06:00-14:00", "people": 1, "days": ["mon"]},
     \{"time": "06:00-09:00", "people": 1, "days": ["tue"]}], "staff": [
      \{"name": "Ann", "rate": 16, "shifts": ["mon 06:00-09:00", "mon 11:00-14:00"],
       "off_register_shifts": ["mon 09:00-11:00"]},
      \{"name": "Ben", "rate": 16, "shifts": ["tue 06:00-12:00"],
       "off_register_shifts": ["tue 12:00-13:00"]}]}
    """
  stdout = """
    Revised roster for the week of 2027-01-11

    Name  Shift                                Was
    Ann   Mon 11 Jan 06:00-09:00
          Mon 11 Jan 09:00-11:00 off register
          Mon 11 Jan 11:00-14:00
    Ben   Tue 12 Jan 06:00-10:00               Tue 12 Jan 06:00-12:00
          removed                              Tue 12 Jan 12:00-13:00 off register

    Hours lost

    Name   Was   Now  Lost  Offered  This week  With recent  Late pay  Saving
    Ann   8:00  8:00  0:00     0:00       0.0%         0.0%      0.00    0.00
    Ben   7:00  4:00  3:00     0:00      42.9%        42.9%      0.00   48.00

    Registers that were already short

    Mon 11 Jan 09:00-11:00  1 too few

    Cost before      240.00
    Saving            48.00
    Cost now         192.00
    Budget           150.00
    Saving not made   42.00

    """
  check_command(input, CommandResult { exit_code: 1, stdout })
}

test "the first part decides whether a shift has begun, and whether late pay is due"
    with scenarios {
  input = """
    \{"week_starts": "2027-01-11", "budget": 200, "minimum_shift_hours": 4,
     "notice": \{"given": "2027-01-11T09:00", "owed_hours": 24, "late_pay_percent": 50},
     "cover": [\{"time": "06:00-10:00", "people": 1, "days": ["mon"]},
     \{"time": "06:00-12:00", "people": 1, "days": ["tue"]}], "staff": [
      \{"name": "Ann", "rate": 16, "shifts": ["mon 06:00-10:00", "tue 06:00-12:00"],
       "off_register_shifts": ["mon 10:00-12:00", "tue 12:00-14:00"]}]}
    """
  stdout = """
    Revised roster for the week of 2027-01-11

    Name  Shift                                Was
    Ann   Mon 11 Jan 06:00-10:00
          Mon 11 Jan 10:00-12:00 off register
          Tue 12 Jan 06:00-12:00
          removed                              Tue 12 Jan 12:00-14:00 off register

    Hours lost

    Name    Was    Now  Lost  Offered  This week  With recent  Late pay  Saving
    Ann   14:00  12:00  2:00     0:00      14.3%        14.3%     16.00   16.00

    Cost before      224.00
    Saving            16.00
    Cost now         208.00
    Budget           200.00
    Saving not made    8.00

    """
  check_command(input, CommandResult { exit_code: 1, stdout })
}

test "two register periods that touch are still refused" with scenarios {
  input = """
    \{"week_starts": "2027-01-11", "budget": 112, "minimum_shift_hours": 4, "cover": [], "staff": [
      \{"name": "Ann", "rate": 16, "shifts": ["mon 06:00-12:00", "mon 12:00-14:00"]}]}
    """
  stderr = "share-cut: Ann has two shifts that overlap, or have no time between them\n"
  check_command(input, CommandResult { exit_code: 2, stderr })
}

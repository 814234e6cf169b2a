// The owner's own cases, with all that the command prints for each.
import server/scenarios { CommandResult, run_command }
import ./main

fn check_command(input: Str, expected: CommandResult) {
  scenarios.run(main.main, autostart: false, () => {
    expect run_command("", input: input) == expected
  })
}

test "a newcomer shares a small cut with those who lost time before she joined" with scenarios {
  input = """
    \{"week_starts": "2027-01-11", "budget": 468, "minimum_shift_hours": 4,
     "cover": [\{"time": "08:00-15:00", "people": 1, "days": ["mon", "tue", "wed"]}], "staff": [
      \{"name": "Ann", "rate": 16, "shifts": ["mon 08:00-18:00"],
       "recent_weeks": [\{"rostered": 10, "lost": 1}, \{"rostered": 10, "lost": 1},
       \{"rostered": 10, "lost": 1}]},
      \{"name": "Ben", "rate": 16, "shifts": ["tue 08:00-18:00"],
       "recent_weeks": [\{"rostered": 10, "lost": 1}, \{"rostered": 10, "lost": 1},
       \{"rostered": 10, "lost": 1}]},
      \{"name": "Nia", "rate": 16, "shifts": ["wed 08:00-18:00"]}]}
    """
  stdout = """
    Revised roster for the week of 2027-01-11

    Name  Shift                   Was
    Ann   Mon 11 Jan 08:00-17:45  Mon 11 Jan 08:00-18:00
    Ben   Tue 12 Jan 08:00-17:45  Tue 12 Jan 08:00-18:00
    Nia   Wed 13 Jan 08:00-17:45  Wed 13 Jan 08:00-18:00

    Hours lost

    Name    Was   Now  Lost  Offered  This week  With recent  Late pay  Saving
    Ann   10:00  9:45  0:15     0:00       2.5%         8.1%      0.00    4.00
    Ben   10:00  9:45  0:15     0:00       2.5%         8.1%      0.00    4.00
    Nia   10:00  9:45  0:15     0:00       2.5%         8.1%      0.00    4.00

    Cost before      480.00
    Saving            12.00
    Cost now         468.00
    Budget           468.00
    Saving not made    0.00

    """
  check_command(input, CommandResult { stdout })
}

test "each missing week is credited as it went for the one a quarter of the way down"
    with scenarios {
  input = """
    \{"week_starts": "2027-01-11", "budget": 1264, "minimum_shift_hours": 4, "cover": [],
     "staff": [
      \{"name": "Ann", "rate": 16, "shifts": ["mon 08:00-16:00"],
       "recent_weeks": [\{"rostered": 40, "lost": 0}, \{"rostered": 40, "lost": 0},
       \{"rostered": 40, "lost": 0}]},
      \{"name": "Ben", "rate": 16, "shifts": ["mon 08:00-16:00"],
       "recent_weeks": [\{"rostered": 20, "lost": 8}, \{"rostered": 20, "lost": 0},
       \{"rostered": 20, "lost": 0}]},
      \{"name": "Cy", "rate": 16, "shifts": ["mon 08:00-16:00"],
       "recent_weeks": [\{"rostered": 20, "lost": 2}, \{"rostered": 10, "lost": 2},
       \{"rostered": 20, "lost": 0}]},
      \{"name": "Di", "rate": 16, "shifts": ["mon 08:00-16:00"],
       "recent_weeks": [\{"rostered": 20, "lost": 1}, \{"rostered": 20, "lost": 1},
       \{"rostered": 20, "lost": 9}]},
      \{"name": "Eli", "rate": 16, "shifts": ["mon 08:00-16:00"],
       "recent_weeks": [\{"rostered": 20, "lost": 1}, \{"rostered": 20, "lost": 0},
       \{"rostered": 20, "lost": 0}]},
      \{"name": "Flo", "rate": 16, "shifts": ["mon 08:00-16:00"],
       "recent_weeks": [\{"rostered": 0, "lost": 0}, \{"rostered": 0, "lost": 0},
       \{"rostered": 20, "lost": 2}]},
      \{"name": "Gus", "rate": 16, "shifts": ["mon 08:00-16:00"],
       "recent_weeks": [\{"rostered": 20, "lost": 0}, \{"rostered": 20, "lost": 3},
       \{"rostered": 20, "lost": 0}]},
      \{"name": "Max", "rate": 16, "shifts": ["mon 08:00-16:00"],
       "recent_weeks": [\{"rostered": 20, "lost": 10}, \{"rostered": 20, "lost": 0}]},
      \{"name": "Nia", "rate": 16, "shifts": ["mon 08:00-16:00"],
       "recent_weeks": [\{"rostered": 16, "lost": 1}]},
      \{"name": "Oz", "rate": 16, "shifts": ["mon 08:00-15:00"]}]}
    """
  stdout = """
    Revised roster for the week of 2027-01-11

    Name  Shift                   Was
    Ann   Mon 11 Jan 08:00-16:00
    Ben   Mon 11 Jan 08:00-16:00
    Cy    Mon 11 Jan 08:00-16:00
    Di    Mon 11 Jan 08:00-16:00
    Eli   Mon 11 Jan 08:00-16:00
    Flo   Mon 11 Jan 08:00-16:00
    Gus   Mon 11 Jan 08:00-16:00
    Max   Mon 11 Jan 08:00-16:00
    Nia   Mon 11 Jan 08:00-16:00
    Oz    Mon 11 Jan 08:00-15:00

    Hours lost

    Name   Was   Now  Lost  Offered  This week  With recent  Late pay  Saving
    Ann   8:00  8:00  0:00     0:00       0.0%         0.0%      0.00    0.00
    Ben   8:00  8:00  0:00     0:00       0.0%        11.8%      0.00    0.00
    Cy    8:00  8:00  0:00     0:00       0.0%         6.9%      0.00    0.00
    Di    8:00  8:00  0:00     0:00       0.0%        16.2%      0.00    0.00
    Eli   8:00  8:00  0:00     0:00       0.0%         1.5%      0.00    0.00
    Flo   8:00  8:00  0:00     0:00       0.0%         7.1%      0.00    0.00
    Gus   8:00  8:00  0:00     0:00       0.0%         4.4%      0.00    0.00
    Max   8:00  8:00  0:00     0:00       0.0%        23.6%      0.00    0.00
    Nia   8:00  8:00  0:00     0:00       0.0%         7.8%      0.00    0.00
    Oz    7:00  7:00  0:00     0:00       0.0%        10.0%      0.00    0.00

    Cost before      1264.00
    Saving              0.00
    Cost now         1264.00
    Budget           1264.00
    Saving not made     0.00

    """
  check_command(input, CommandResult { stdout })
}

test "register work followed by stocking is one shift" with scenarios {
  input = """
    \{"week_starts": "2027-01-11", "budget": 112, "minimum_shift_hours": 4,
     "cover": [\{"time": "06:00-12:00", "people": 1, "days": ["mon"]}], "staff": [
      \{"name": "Ann", "rate": 16, "shifts": ["mon 06:00-12:00"],
       "off_register_shifts": ["mon 12:00-14:00"]}]}
    """
  stdout = """
    Revised roster for the week of 2027-01-11

    Name  Shift                                Was
    Ann   Mon 11 Jan 06:00-12:00
          Mon 11 Jan 12:00-13:00 off register  Mon 11 Jan 12:00-14:00 off register

    Hours lost

    Name   Was   Now  Lost  Offered  This week  With recent  Late pay  Saving
    Ann   8:00  7:00  1:00     0:00      12.5%        12.5%      0.00   16.00

    Cost before      128.00
    Saving            16.00
    Cost now         112.00
    Budget           112.00
    Saving not made    0.00

    """
  check_command(input, CommandResult { stdout })
}

test "a shave may take a whole part, but never one from the middle" with scenarios {
  input = """
    \{"week_starts": "2027-01-11", "budget": 150, "minimum_shift_hours": 4,
     "cover": [\{"time": "06:00-14:00", "people": 1, "days": ["mon"]},
     \{"time": "06:00-09:00", "people": 1, "days": ["tue"]}], "staff": [
      \{"name": "Ann", "rate": 16, "shifts": ["mon 06:00-09:00", "mon 11:00-14:00"],
       "off_register_shifts": ["mon 09:00-11:00"]},
      \{"name": "Ben", "rate": 16, "shifts": ["tue 06:00-12:00"],
       "off_register_shifts": ["tue 12:00-13:00"]}]}
    """
  stdout = """
    Revised roster for the week of 2027-01-11

    Name  Shift                                Was
    Ann   Mon 11 Jan 06:00-09:00
          Mon 11 Jan 09:00-11:00 off register
          Mon 11 Jan 11:00-14:00
    Ben   Tue 12 Jan 06:00-10:00               Tue 12 Jan 06:00-12:00
          removed                              Tue 12 Jan 12:00-13:00 off register

    Hours lost

    Name   Was   Now  Lost  Offered  This week  With recent  Late pay  Saving
    Ann   8:00  8:00  0:00     0:00       0.0%         0.0%      0.00    0.00
    Ben   7:00  4:00  3:00     0:00      42.9%        42.9%      0.00   48.00

    Registers that were already short

    Mon 11 Jan 09:00-11:00  1 too few

    Cost before      240.00
    Saving            48.00
    Cost now         192.00
    Budget           150.00
    Saving not made   42.00

    """
  check_command(input, CommandResult { exit_code: 1, stdout })
}

test "the first part decides whether a shift has begun, and whether late pay is due"
    with scenarios {
  input = """
    \{"week_starts": "2027-01-11", "budget": 200, "minimum_shift_hours": 4,
     "notice": \{"given": "2027-01-11T09:00", "owed_hours": 24, "late_pay_percent": 50},
     "cover": [\{"time": "06:00-10:00", "people": 1, "days": ["mon"]},
     \{"time": "06:00-12:00", "people": 1, "days": ["tue"]}], "staff": [
      \{"name": "Ann", "rate": 16, "shifts": ["mon 06:00-10:00", "tue 06:00-12:00"],
       "off_register_shifts": ["mon 10:00-12:00", "tue 12:00-14:00"]}]}
    """
  stdout = """
    Revised roster for the week of 2027-01-11

    Name  Shift                                Was
    Ann   Mon 11 Jan 06:00-10:00
          Mon 11 Jan 10:00-12:00 off register
          Tue 12 Jan 06:00-12:00
          removed                              Tue 12 Jan 12:00-14:00 off register

    Hours lost

    Name    Was    Now  Lost  Offered  This week  With recent  Late pay  Saving
    Ann   14:00  12:00  2:00     0:00      14.3%        14.3%     16.00   16.00

    Cost before      224.00
    Saving            16.00
    Cost now         208.00
    Budget           200.00
    Saving not made    8.00

    """
  check_command(input, CommandResult { exit_code: 1, stdout })
}

test "two register periods that touch are still refused" with scenarios {
  input = """
    \{"week_starts": "2027-01-11", "budget": 112, "minimum_shift_hours": 4, "cover": [], "staff": [
      \{"name": "Ann", "rate": 16, "shifts": ["mon 06:00-12:00", "mon 12:00-14:00"]}]}
    """
  stderr = "share-cut: Ann has two shifts that overlap, or have no time between them\n"
  check_command(input, CommandResult { exit_code: 2, stderr })
}

test "an unstaffed Sunday is reported, and so is a late opening on Monday" with scenarios {
  input = """
    \{"week_starts": "2027-01-11", "budget": 720, "minimum_shift_hours": 4,
     "cover": [\{"time": "06:00-14:00", "people": 1}], "staff": [
      \{"name": "Ann", "rate": 16, "shifts": ["mon 09:00-14:00", "tue 06:00-14:00",
       "wed 06:00-14:00", "thu 06:00-14:00", "fri 06:00-14:00", "sat 06:00-14:00"]}]}
    """
  stdout = """
    Revised roster for the week of 2027-01-11

    Name  Shift                   Was
    Ann   Mon 11 Jan 09:00-14:00
          Tue 12 Jan 06:00-14:00
          Wed 13 Jan 06:00-14:00
          Thu 14 Jan 06:00-14:00
          Fri 15 Jan 06:00-14:00
          Sat 16 Jan 06:00-14:00

    Hours lost

    Name    Was    Now  Lost  Offered  This week  With recent  Late pay  Saving
    Ann   45:00  45:00  0:00     0:00       0.0%         0.0%      0.00    0.00

    Registers that were already short

    Mon 11 Jan 06:00-09:00  1 too few
    Sun 17 Jan 06:00-14:00  1 too few

    Cost before      720.00
    Saving             0.00
    Cost now         720.00
    Budget           720.00
    Saving not made    0.00

    """
  check_command(input, CommandResult { stdout })
}

test "a store that never closes isn't warned of the hours that last week's night covers"
    with scenarios {
  input = """
    \{"week_starts": "2027-01-11", "budget": 2560, "minimum_shift_hours": 4,
     "cover": [\{"time": "00:00-24:00", "people": 1}], "staff": [
      \{"name": "Ann", "rate": 16, "shifts": ["mon 06:00-14:00", "tue 06:00-14:00",
       "wed 06:00-14:00", "thu 06:00-14:00", "fri 06:00-14:00", "sat 06:00-14:00",
       "sun 06:00-14:00"]},
      \{"name": "Ben", "rate": 16, "shifts": ["mon 14:00-22:00", "tue 14:00-22:00",
       "wed 14:00-22:00", "thu 14:00-22:00", "fri 14:00-22:00", "sat 14:00-22:00",
       "sun 14:00-22:00"]},
      \{"name": "Cy", "rate": 16, "shifts": ["mon 22:00-06:00", "tue 22:00-06:00",
       "wed 22:00-06:00", "thu 22:00-06:00", "fri 22:00-06:00", "sat 22:00-06:00"]}]}
    """
  stdout = """
    Revised roster for the week of 2027-01-11

    Name  Shift                   Was
    Ann   Mon 11 Jan 06:00-14:00
          Tue 12 Jan 06:00-14:00
          Wed 13 Jan 06:00-14:00
          Thu 14 Jan 06:00-14:00
          Fri 15 Jan 06:00-14:00
          Sat 16 Jan 06:00-14:00
          Sun 17 Jan 06:00-14:00
    Ben   Mon 11 Jan 14:00-22:00
          Tue 12 Jan 14:00-22:00
          Wed 13 Jan 14:00-22:00
          Thu 14 Jan 14:00-22:00
          Fri 15 Jan 14:00-22:00
          Sat 16 Jan 14:00-22:00
          Sun 17 Jan 14:00-22:00
    Cy    Mon 11 Jan 22:00-06:00
          Tue 12 Jan 22:00-06:00
          Wed 13 Jan 22:00-06:00
          Thu 14 Jan 22:00-06:00
          Fri 15 Jan 22:00-06:00
          Sat 16 Jan 22:00-06:00

    Hours lost

    Name    Was    Now  Lost  Offered  This week  With recent  Late pay  Saving
    Ann   56:00  56:00  0:00     0:00       0.0%         0.0%      0.00    0.00
    Ben   56:00  56:00  0:00     0:00       0.0%         0.0%      0.00    0.00
    Cy    48:00  48:00  0:00     0:00       0.0%         0.0%      0.00    0.00

    Registers that were already short

    Sun 17 Jan 22:00-00:00  1 too few

    Cost before      2560.00
    Saving              0.00
    Cost now         2560.00
    Budget           2560.00
    Saving not made     0.00

    """
  check_command(input, CommandResult { stdout })
}

test "a volunteer who holds the only keys stays until closing" with scenarios {
  input = """
    \{"week_starts": "2027-01-11", "budget": 208, "minimum_shift_hours": 4, "step_minutes": 60,
     "cover": [
      \{"time": "14:00-22:00", "people": 1, "days": ["mon"]},
      \{"time": "15:00-22:00", "people": 1, "days": ["mon"], "role": "keys", "in_store": true}],
     "staff": [
      \{"name": "Ann", "rate": 16, "roles": ["keys"], "shifts": ["mon 14:00-22:00"],
       "volunteer_hours": 4},
      \{"name": "Ben", "rate": 16, "shifts": ["mon 14:00-22:00"]}]}
    """
  stdout = """
    Revised roster for the week of 2027-01-11

    Name  Shift                   Was
    Ann   Mon 11 Jan 15:00-22:00  Mon 11 Jan 14:00-22:00
    Ben   Mon 11 Jan 14:00-20:00  Mon 11 Jan 14:00-22:00

    Hours lost

    Name   Was   Now  Lost  Offered  This week  With recent  Late pay  Saving
    Ann   8:00  7:00  1:00     4:00      12.5%        12.5%      0.00   16.00
    Ben   8:00  6:00  2:00     0:00      25.0%        25.0%      0.00   32.00

    Cost before      256.00
    Saving            48.00
    Cost now         208.00
    Budget           208.00
    Saving not made    0.00

    """
  check_command(input, CommandResult { stdout })
}

test "two keyholders lose only their overlap" with scenarios {
  input = """
    \{"week_starts": "2027-01-11", "budget": 352, "minimum_shift_hours": 4, "step_minutes": 60,
     "cover": [
      \{"time": "06:00-22:00", "people": 1, "days": ["mon"]},
      \{"time": "09:00-12:00", "people": 2, "days": ["mon"]},
      \{"time": "06:00-22:00", "people": 1, "days": ["mon"], "role": "keys", "in_store": true}],
     "staff": [
      \{"name": "Ann", "rate": 16, "roles": ["keys"], "shifts": ["mon 06:00-15:00"]},
      \{"name": "Ben", "rate": 16, "roles": ["Keys", "first aid"], "shifts": ["mon 13:00-22:00"]},
      \{"name": "Cy", "rate": 16, "shifts": ["mon 09:00-18:00"]}]}
    """
  stdout = """
    Revised roster for the week of 2027-01-11

    Name  Shift                   Was
    Ann   Mon 11 Jan 06:00-14:00  Mon 11 Jan 06:00-15:00
    Ben   Mon 11 Jan 14:00-22:00  Mon 11 Jan 13:00-22:00
    Cy    Mon 11 Jan 09:00-15:00  Mon 11 Jan 09:00-18:00

    Hours lost

    Name   Was   Now  Lost  Offered  This week  With recent  Late pay  Saving
    Ann   9:00  8:00  1:00     0:00      11.1%        11.1%      0.00   16.00
    Ben   9:00  8:00  1:00     0:00      11.1%        11.1%      0.00   16.00
    Cy    9:00  6:00  3:00     0:00      33.3%        33.3%      0.00   48.00

    Cost before      432.00
    Saving            80.00
    Cost now         352.00
    Budget           352.00
    Saving not made    0.00

    """
  check_command(input, CommandResult { stdout })
}

test "a keyholder who's stocking counts in the store, and not on the registers" with scenarios {
  input = """
    \{"week_starts": "2027-01-11", "budget": 192, "minimum_shift_hours": 4, "step_minutes": 60,
     "cover": [
      \{"time": "14:00-22:00", "people": 1, "days": ["mon"]},
      \{"time": "14:00-22:00", "people": 1, "days": ["mon"], "role": "keys", "in_store": true},
      \{"time": "14:00-22:00", "people": 1, "days": ["mon"], "role": "alcohol"}],
     "staff": [
      \{"name": "Ann", "rate": 16, "roles": ["keys", "alcohol"], "shifts": ["mon 14:00-18:00"],
       "off_register_shifts": ["mon 18:00-22:00"]},
      \{"name": "Ben", "rate": 16, "roles": ["alcohol"], "shifts": ["mon 14:00-22:00"]},
      \{"name": "Cy", "rate": 16, "shifts": ["mon 14:00-22:00"]}]}
    """
  stdout = """
    Revised roster for the week of 2027-01-11

    Name  Shift                                Was
    Ann   Mon 11 Jan 14:00-18:00
          Mon 11 Jan 18:00-22:00 off register
    Ben   Mon 11 Jan 18:00-22:00               Mon 11 Jan 14:00-22:00
    Cy    removed                              Mon 11 Jan 14:00-22:00

    Hours lost

    Name   Was   Now  Lost  Offered  This week  With recent  Late pay  Saving
    Ann   8:00  8:00  0:00     0:00       0.0%         0.0%      0.00    0.00
    Ben   8:00  4:00  4:00     0:00      50.0%        50.0%      0.00   64.00
    Cy    8:00  0:00  8:00     0:00     100.0%       100.0%      0.00  128.00

    Cost before      384.00
    Saving           192.00
    Cost now         192.00
    Budget           192.00
    Saving not made    0.00

    """
  check_command(input, CommandResult { stdout })
}

test "cover by a role that nobody holds is refused" with scenarios {
  input = """
    \{"week_starts": "2027-01-11", "budget": 100, "minimum_shift_hours": 4, "step_minutes": 60,
     "cover": [
      \{"time": "06:00-14:00", "people": 1, "days": ["mon"], "role": "kyes"}],
     "staff": [
      \{"name": "Ann", "rate": 16, "roles": ["keys"], "shifts": ["mon 06:00-14:00"]}]}
    """
  stderr = "share-cut: cover needs the role kyes, which nobody holds\n"
  check_command(input, CommandResult { exit_code: 2, stderr })
}

test "other cover that was already short is listed by kind, and then by time" with scenarios {
  input = """
    \{"week_starts": "2027-01-11", "budget": 192, "minimum_shift_hours": 4, "step_minutes": 60,
     "cover": [
      \{"time": "12:00-14:00", "people": 1, "days": ["mon"], "role": "Alcohol", "in_store": false},
      \{"time": "06:00-15:00", "people": 1, "days": ["mon"]},
      \{"time": "06:00-14:00", "people": 1, "days": ["mon"], "role": "keys", "in_store": true},
      \{"time": "07:00-10:00", "people": 2, "days": ["mon"], "role": "Keys", "in_store": true}],
     "staff": [
      \{"name": "Ann", "rate": 16, "roles": ["keys", "KEYS"], "shifts": ["mon 08:00-14:00"]},
      \{"name": "Ben", "rate": 16, "shifts": ["mon 06:00-14:00"]},
      \{"name": "Cy", "rate": 16, "roles": ["alcohol"], "shifts": []}]}
    """
  stdout = """
    Revised roster for the week of 2027-01-11

    Name  Shift                   Was
    Ann   Mon 11 Jan 08:00-14:00
    Ben   Mon 11 Jan 06:00-12:00  Mon 11 Jan 06:00-14:00

    Hours lost

    Name   Was   Now  Lost  Offered  This week  With recent  Late pay  Saving
    Ann   6:00  6:00  0:00     0:00       0.0%         0.0%      0.00    0.00
    Ben   8:00  6:00  2:00     0:00      25.0%        25.0%      0.00   32.00
    Cy    0:00  0:00  0:00     0:00          -            -      0.00    0.00

    Registers that were already short

    Mon 11 Jan 14:00-15:00  1 too few

    Other cover that was already short

    Mon 11 Jan 12:00-14:00  1 too few  Alcohol on register
    Mon 11 Jan 06:00-07:00  1 too few  keys in store
    Mon 11 Jan 07:00-08:00  2 too few  keys in store
    Mon 11 Jan 08:00-10:00  1 too few  keys in store

    Cost before      224.00
    Saving            32.00
    Cost now         192.00
    Budget           192.00
    Saving not made    0.00

    """
  check_command(input, CommandResult { stdout })
}

test "each kind of cover has its own start to the week" with scenarios {
  input = """
    \{"week_starts": "2027-01-11", "budget": 208, "minimum_shift_hours": 4, "step_minutes": 60,
     "cover": [
      \{"time": "06:00-14:00", "people": 1, "days": ["mon"]},
      \{"time": "22:00-07:00", "people": 1, "days": ["sun"], "role": "keys", "in_store": true},
      \{"time": "08:00-10:00", "people": 1, "days": ["mon"], "role": "keys"}],
     "staff": [
      \{"name": "Ann", "rate": 16, "roles": ["keys"], "shifts": ["mon 09:00-14:00"]},
      \{"name": "Ben", "rate": 16, "shifts": ["sun 22:00-06:00"]}]}
    """
  stdout = """
    Revised roster for the week of 2027-01-11

    Name  Shift                   Was
    Ann   Mon 11 Jan 09:00-14:00
    Ben   Sun 17 Jan 22:00-06:00

    Hours lost

    Name   Was   Now  Lost  Offered  This week  With recent  Late pay  Saving
    Ann   5:00  5:00  0:00     0:00       0.0%         0.0%      0.00    0.00
    Ben   8:00  8:00  0:00     0:00       0.0%         0.0%      0.00    0.00

    Registers that were already short

    Mon 11 Jan 06:00-09:00  1 too few

    Other cover that was already short

    Sun 17 Jan 22:00-06:00  1 too few  keys in store
    Mon 11 Jan 08:00-09:00  1 too few  keys on register

    Cost before      208.00
    Saving             0.00
    Cost now         208.00
    Budget           208.00
    Saving not made    0.00

    """
  check_command(input, CommandResult { stdout })
}

test "a stocker is kept so that the cashier isn't alone after dark" with scenarios {
  input = """
    \{"week_starts": "2027-01-11", "budget": 160, "minimum_shift_hours": 4, "step_minutes": 60,
     "cover": [
      \{"time": "14:00-22:00", "people": 1, "days": ["mon"]},
      \{"time": "20:00-22:00", "people": 2, "days": ["mon"], "in_store": true}],
     "staff": [
      \{"name": "Ann", "rate": 16, "shifts": ["mon 14:00-22:00"]},
      \{"name": "Ben", "rate": 16, "shifts": [], "off_register_shifts": ["mon 14:00-22:00"]}]}
    """
  stdout = """
    Revised roster for the week of 2027-01-11

    Name  Shift                                Was
    Ann   Mon 11 Jan 14:00-22:00
    Ben   Mon 11 Jan 18:00-22:00 off register  Mon 11 Jan 14:00-22:00 off register

    Hours lost

    Name   Was   Now  Lost  Offered  This week  With recent  Late pay  Saving
    Ann   8:00  8:00  0:00     0:00       0.0%         0.0%      0.00    0.00
    Ben   8:00  4:00  4:00     0:00      50.0%        50.0%      0.00   64.00

    Shifts kept for other cover

    Ben  Mon 11 Jan 18:00-22:00  in store

    Cost before      256.00
    Saving            64.00
    Cost now         192.00
    Budget           160.00
    Saving not made   32.00

    """
  check_command(input, CommandResult { exit_code: 1, stdout })
}

test "a shift is listed as kept for other cover only if no other rule keeps it" with scenarios {
  input = """
    \{"week_starts": "2027-01-11", "budget": 1000, "minimum_shift_hours": 4, "step_minutes": 60,
     "notice": \{"given": "2027-01-11T09:00", "owed_hours": 24, "late_pay_percent": 50},
     "cover": [
      \{"time": "06:00-14:00", "people": 1, "days": ["mon", "tue", "wed", "thu", "fri"]},
      \{"time": "09:00-11:00", "people": 1, "days": ["tue"], "role": "alcohol"},
      \{"time": "06:00-14:00", "people": 1, "days": ["mon", "tue", "wed", "thu", "fri"],
       "role": "keys", "in_store": true}],
     "staff": [
      \{"name": "Ann", "rate": 16, "roles": ["keys", "alcohol"], "shifts": ["mon 06:00-14:00",
       "tue 06:00-12:00"], "off_register_shifts": ["tue 12:00-15:00"]},
      \{"name": "Ben", "rate": 16, "shifts": ["mon 06:00-14:00", "tue 06:00-14:00",
       "wed 06:00-14:00", "fri 06:00-14:00"], "guaranteed_hours": 32},
      \{"name": "Cy", "rate": 16, "roles": ["keys"], "shifts": ["wed 06:00-14:00"],
       "guaranteed_hours": 8},
      \{"name": "Di", "rate": 16, "roles": ["keys"], "shifts": ["thu 06:00-14:00",
       "fri 06:00-14:00"]}]}
    """
  stdout = """
    Revised roster for the week of 2027-01-11

    Name  Shift                                Was
    Ann   Mon 11 Jan 06:00-14:00
          Tue 12 Jan 06:00-12:00
          Tue 12 Jan 12:00-14:00 off register  Tue 12 Jan 12:00-15:00 off register
    Ben   Mon 11 Jan 06:00-14:00
          Tue 12 Jan 06:00-14:00
          Wed 13 Jan 06:00-14:00
          Fri 15 Jan 06:00-14:00
    Cy    Wed 13 Jan 06:00-14:00
    Di    Thu 14 Jan 06:00-14:00
          Fri 15 Jan 06:00-14:00

    Hours lost

    Name    Was    Now  Lost  Offered  This week  With recent  Late pay  Saving
    Ann   17:00  16:00  1:00     0:00       5.9%         5.9%      8.00    8.00
    Ben   32:00  32:00  0:00     0:00       0.0%         0.0%      0.00    0.00
    Cy     8:00   8:00  0:00     0:00       0.0%         0.0%      0.00    0.00
    Di    16:00  16:00  0:00     0:00       0.0%         0.0%      0.00    0.00

    Shifts kept for other cover

    Ann  Tue 12 Jan 06:00-14:00  alcohol on register, keys in store
    Di   Fri 15 Jan 06:00-14:00  keys in store

    Cost before      1168.00
    Saving              8.00
    Cost now         1160.00
    Budget           1000.00
    Saving not made   160.00

    """
  check_command(input, CommandResult { exit_code: 1, stdout })
}

test "a volunteer who names Friday afternoon gets it off" with scenarios {
  input = """
    \{"week_starts": "2027-01-11", "budget": 512, "minimum_shift_hours": 4, "step_minutes": 60,
     "cover": [
      \{"time": "08:00-17:00", "people": 1, "days": ["mon", "fri"]}],
     "staff": [
      \{"name": "Ann", "rate": 16, "shifts": ["mon 08:00-17:00", "fri 08:00-17:00"],
       "volunteer_times": ["fri 13:00-18:00"]},
      \{"name": "Ben", "rate": 16, "shifts": ["mon 08:00-17:00", "fri 08:00-17:00"]}]}
    """
  stdout = """
    Revised roster for the week of 2027-01-11

    Name  Shift                   Was
    Ann   Mon 11 Jan 08:00-17:00
          Fri 15 Jan 08:00-13:00  Fri 15 Jan 08:00-17:00
    Ben   Mon 11 Jan 08:00-17:00
          Fri 15 Jan 08:00-17:00

    Hours lost

    Name    Was    Now  Lost  Offered  This week  With recent  Late pay  Saving
    Ann   18:00  14:00  4:00     4:00      22.2%        22.2%      0.00   64.00
    Ben   18:00  18:00  0:00     0:00       0.0%         0.0%      0.00    0.00

    Cost before      576.00
    Saving            64.00
    Cost now         512.00
    Budget           512.00
    Saving not made    0.00

    """
  check_command(input, CommandResult { stdout })
}

test "only as much named time is taken as the budget needs" with scenarios {
  input = """
    \{"week_starts": "2027-01-11", "budget": 544, "minimum_shift_hours": 4, "step_minutes": 60,
     "cover": [
      \{"time": "08:00-17:00", "people": 1, "days": ["mon", "fri"]}],
     "staff": [
      \{"name": "Ann", "rate": 16, "shifts": ["mon 08:00-17:00", "fri 08:00-17:00"],
       "volunteer_times": ["fri 13:00-18:00"], "volunteer_hours": 0},
      \{"name": "Ben", "rate": 16, "shifts": ["mon 08:00-17:00", "fri 08:00-17:00"],
       "volunteer_times": []}]}
    """
  stdout = """
    Revised roster for the week of 2027-01-11

    Name  Shift                   Was
    Ann   Mon 11 Jan 08:00-17:00
          Fri 15 Jan 08:00-15:00  Fri 15 Jan 08:00-17:00
    Ben   Mon 11 Jan 08:00-17:00
          Fri 15 Jan 08:00-17:00

    Hours lost

    Name    Was    Now  Lost  Offered  This week  With recent  Late pay  Saving
    Ann   18:00  16:00  2:00     4:00      11.1%        11.1%      0.00   32.00
    Ben   18:00  18:00  0:00     0:00       0.0%         0.0%      0.00    0.00

    Cost before      576.00
    Saving            32.00
    Cost now         544.00
    Budget           544.00
    Saving not made    0.00

    """
  check_command(input, CommandResult { stdout })
}

test "a named day off takes both parts of a shift, and overlapping times count once"
    with scenarios {
  input = """
    \{"week_starts": "2027-01-11", "budget": 368, "minimum_shift_hours": 4, "step_minutes": 60,
     "cover": [
      \{"time": "08:00-16:00", "people": 2, "days": ["mon"]},
      \{"time": "08:00-14:00", "people": 1, "days": ["wed"]}],
     "staff": [
      \{"name": "Ann", "rate": 16, "shifts": ["mon 08:00-16:00", "wed 08:00-12:00"],
       "off_register_shifts": ["wed 12:00-14:00"], "volunteer_times": ["wed 00:00-24:00",
       "wed 06:00-10:00", "thu 08:00-16:00"]},
      \{"name": "Ben", "rate": 16, "shifts": ["mon 08:00-16:00", "wed 08:00-16:00"]}]}
    """
  stdout = """
    Revised roster for the week of 2027-01-11

    Name  Shift                   Was
    Ann   Mon 11 Jan 08:00-16:00
          removed                 Wed 13 Jan 08:00-12:00
          removed                 Wed 13 Jan 12:00-14:00 off register
    Ben   Mon 11 Jan 08:00-16:00
          Wed 13 Jan 08:00-15:00  Wed 13 Jan 08:00-16:00

    Hours lost

    Name    Was    Now  Lost  Offered  This week  With recent  Late pay  Saving
    Ann   14:00   8:00  6:00     6:00      42.9%        42.9%      0.00   96.00
    Ben   16:00  15:00  1:00     0:00       6.3%         6.3%      0.00   16.00

    Cost before      480.00
    Saving           112.00
    Cost now         368.00
    Budget           368.00
    Saving not made    0.00

    """
  check_command(input, CommandResult { stdout })
}

test "someone whose share is more than their named time loses that time first" with scenarios {
  input = """
    \{"week_starts": "2027-01-11", "budget": 512, "minimum_shift_hours": 4, "step_minutes": 60,
     "cover": [
      \{"time": "08:00-14:00", "people": 1, "days": ["mon", "tue"]},
      \{"time": "08:00-17:00", "people": 1, "days": ["wed"]},
      \{"time": "08:00-16:00", "people": 1, "days": ["fri"]}],
     "staff": [
      \{"name": "Ann", "rate": 16, "shifts": ["mon 08:00-17:00", "fri 08:00-17:00"],
       "volunteer_times": ["fri 16:00-17:00"]},
      \{"name": "Ben", "rate": 16, "shifts": ["tue 08:00-17:00", "wed 08:00-17:00"]}]}
    """
  stdout = """
    Revised roster for the week of 2027-01-11

    Name  Shift                   Was
    Ann   Mon 11 Jan 08:00-16:00  Mon 11 Jan 08:00-17:00
          Fri 15 Jan 08:00-16:00  Fri 15 Jan 08:00-17:00
    Ben   Tue 12 Jan 08:00-15:00  Tue 12 Jan 08:00-17:00
          Wed 13 Jan 08:00-17:00

    Hours lost

    Name    Was    Now  Lost  Offered  This week  With recent  Late pay  Saving
    Ann   18:00  16:00  2:00     1:00      11.1%        11.1%      0.00   32.00
    Ben   18:00  16:00  2:00     0:00      11.1%        11.1%      0.00   32.00

    Cost before      576.00
    Saving            64.00
    Cost now         512.00
    Budget           512.00
    Saving not made    0.00

    """
  check_command(input, CommandResult { stdout })
}

test "named times rank equally with an offer of hours" with scenarios {
  input = """
    \{"week_starts": "2027-01-11", "budget": 448, "minimum_shift_hours": 4, "step_minutes": 60,
     "cover": [
      \{"time": "08:00-16:00", "people": 1, "days": ["mon"]},
      \{"time": "08:00-13:00", "people": 1, "days": ["tue"]}],
     "staff": [
      \{"name": "Ann", "rate": 16, "shifts": ["mon 08:00-16:00"],
       "volunteer_times": ["mon 06:00-11:00"]},
      \{"name": "Ben", "rate": 16, "shifts": ["tue 08:00-16:00"], "volunteer_hours": 3},
      \{"name": "Cy", "rate": 16, "shifts": ["mon 08:00-16:00", "wed 08:00-16:00"]}]}
    """
  stdout = """
    Revised roster for the week of 2027-01-11

    Name  Shift                   Was
    Ann   Mon 11 Jan 10:00-16:00  Mon 11 Jan 08:00-16:00
    Ben   Tue 12 Jan 08:00-14:00  Tue 12 Jan 08:00-16:00
    Cy    Mon 11 Jan 08:00-16:00
          Wed 13 Jan 08:00-16:00

    Hours lost

    Name    Was    Now  Lost  Offered  This week  With recent  Late pay  Saving
    Ann    8:00   6:00  2:00     3:00      25.0%        25.0%      0.00   32.00
    Ben    8:00   6:00  2:00     3:00      25.0%        25.0%      0.00   32.00
    Cy    16:00  16:00  0:00     0:00       0.0%         0.0%      0.00    0.00

    Cost before      512.00
    Saving            64.00
    Cost now         448.00
    Budget           448.00
    Saving not made    0.00

    """
  check_command(input, CommandResult { stdout })
}

test "named time is taken in whole steps, with late pay" with scenarios {
  input = """
    \{"week_starts": "2027-01-11", "budget": 224, "minimum_shift_hours": 4, "step_minutes": 60,
     "notice": \{"given": "2027-01-11T09:00", "owed_hours": 24, "late_pay_percent": 50},
     "cover": [
      \{"time": "08:00-14:00", "people": 1, "days": ["fri"]}],
     "staff": [
      \{"name": "Ann", "rate": 16, "shifts": ["mon 22:00-06:00"],
       "volunteer_times": ["tue 03:30-09:00"]},
      \{"name": "Ben", "rate": 16, "shifts": ["fri 08:00-16:00"]}]}
    """
  stdout = """
    Revised roster for the week of 2027-01-11

    Name  Shift                   Was
    Ann   Mon 11 Jan 22:00-04:00  Mon 11 Jan 22:00-06:00
    Ben   Fri 15 Jan 08:00-15:00  Fri 15 Jan 08:00-16:00

    Hours lost

    Name   Was   Now  Lost  Offered  This week  With recent  Late pay  Saving
    Ann   8:00  6:00  2:00     2:30      25.0%        25.0%     16.00   16.00
    Ben   8:00  7:00  1:00     0:00      12.5%        12.5%      0.00   16.00

    Cost before      256.00
    Saving            32.00
    Cost now         224.00
    Budget           224.00
    Saving not made    0.00

    """
  check_command(input, CommandResult { stdout })
}

test "a volunteer with both times and hours is refused" with scenarios {
  input = """
    \{"week_starts": "2027-01-11", "budget": 256, "minimum_shift_hours": 4, "step_minutes": 60,
     "cover": [],
     "staff": [
      \{"name": "Ann", "rate": 16, "shifts": ["mon 08:00-17:00", "fri 08:00-17:00"],
       "volunteer_times": ["fri 13:00-17:00"], "volunteer_hours": 2}]}
    """
  stderr = "share-cut: Ann can't have both volunteer_times and volunteer_hours\n"
  check_command(input, CommandResult { exit_code: 2, stderr })
}

test "nine to five isn't read as a shift of 20 hours" with scenarios {
  input = """
    \{"week_starts": "2027-01-11", "budget": 360, "minimum_shift_hours": 4,
     "cover": [], "staff": [
      \{"name": "Ann", "rate": 15, "shifts": ["mon 9:00-5:00"]},
      \{"name": "Ben", "rate": 15, "shifts": ["wed 08:00-16:00", "thu 08:00-16:00"]}]}
    """
  stderr = `share-cut: "staff[0].shifts[0]": would run overnight, since times use the 24-hour `
    + "clock: write 17:00 for 5 pm, or 05:00 for 5 am\n"
  check_command(input, CommandResult { exit_code: 2, stderr })
}

test "short shifts are cut as evenly as cover allows" with scenarios {
  input = """
    \{"week_starts": "2027-01-11", "budget": 405, "minimum_shift_hours": 4, "step_minutes": 60,
     "cover": [\{"days": ["mon", "tue", "wed", "thu", "fri"], "time": "08:00-11:00", "people": 1}],
     "staff": [
      \{"name": "Ann", "rate": 15, "shifts": ["tue 08:00-12:00", "wed 08:00-13:00",
       "fri 08:00-12:00"]},
      \{"name": "Ben", "rate": 15, "shifts": ["wed 08:00-12:00", "thu 08:00-13:00"]},
      \{"name": "Cy", "rate": 15, "shifts": ["mon 08:00-12:00", "tue 08:00-12:00",
       "wed 08:00-11:00", "fri 08:00-11:00"]}]}
    """
  stdout = """
    Revised roster for the week of 2027-01-11

    Name  Shift                   Was
    Ann   Tue 12 Jan 08:00-12:00
          Wed 13 Jan 08:00-13:00
          removed                 Fri 15 Jan 08:00-12:00
    Ben   Wed 13 Jan 08:00-12:00
          Thu 14 Jan 08:00-12:00  Thu 14 Jan 08:00-13:00
    Cy    Mon 11 Jan 08:00-12:00
          removed                 Tue 12 Jan 08:00-12:00
          Wed 13 Jan 08:00-11:00
          Fri 15 Jan 08:00-11:00

    Hours lost

    Name    Was    Now  Lost  Offered  This week  With recent  Late pay  Saving
    Ann   13:00   9:00  4:00     0:00      30.8%        30.8%      0.00   60.00
    Ben    9:00   8:00  1:00     0:00      11.1%        11.1%      0.00   15.00
    Cy    14:00  10:00  4:00     0:00      28.6%        28.6%      0.00   60.00

    Cost before      540.00
    Saving           135.00
    Cost now         405.00
    Budget           405.00
    Saving not made    0.00

    """
  check_command(input, CommandResult { stdout })
}

test "an offer of hours isn't passed over because someone else's hours save more" with scenarios {
  input = """
    \{"week_starts": "2027-01-11", "budget": 170, "minimum_shift_hours": 4,
     "cover": [\{"days": ["mon"], "time": "08:00-16:00", "people": 1}, \{"days": ["tue"],
     "time": "08:00-12:00", "people": 1}], "staff": [
      \{"name": "Ann", "rate": 15, "shifts": ["mon 08:00-16:00", "tue 08:00-13:00"],
       "volunteer_hours": 4},
      \{"name": "Ben", "rate": 16, "shifts": ["mon 12:00-16:00"]}]}
    """
  stdout = """
    Revised roster for the week of 2027-01-11

    Name  Shift                   Was
    Ann   Mon 11 Jan 08:00-12:00  Mon 11 Jan 08:00-16:00
          Tue 12 Jan 08:00-12:00  Tue 12 Jan 08:00-13:00
    Ben   Mon 11 Jan 12:00-16:00

    Hours lost

    Name    Was   Now  Lost  Offered  This week  With recent  Late pay  Saving
    Ann   13:00  8:00  5:00     4:00      38.5%        38.5%      0.00   75.00
    Ben    4:00  4:00  0:00     0:00       0.0%         0.0%      0.00    0.00

    Cost before      259.00
    Saving            75.00
    Cost now         184.00
    Budget           170.00
    Saving not made   14.00

    """
  check_command(input, CommandResult { exit_code: 1, stdout })
}

test "nor is it passed over where that would meet the budget" with scenarios {
  input = """
    \{"week_starts": "2027-01-11", "budget": 183, "minimum_shift_hours": 4,
     "cover": [\{"days": ["mon"], "time": "08:00-16:00", "people": 1}, \{"days": ["tue"],
     "time": "08:00-12:00", "people": 1}], "staff": [
      \{"name": "Ann", "rate": 15, "shifts": ["mon 08:00-16:00", "tue 08:00-13:00"],
       "volunteer_hours": 4},
      \{"name": "Ben", "rate": 16, "shifts": ["mon 12:00-16:00"]}]}
    """
  stdout = """
    Revised roster for the week of 2027-01-11

    Name  Shift                   Was
    Ann   Mon 11 Jan 08:00-12:00  Mon 11 Jan 08:00-16:00
          Tue 12 Jan 08:00-12:00  Tue 12 Jan 08:00-13:00
    Ben   Mon 11 Jan 12:00-16:00

    Hours lost

    Name    Was   Now  Lost  Offered  This week  With recent  Late pay  Saving
    Ann   13:00  8:00  5:00     4:00      38.5%        38.5%      0.00   75.00
    Ben    4:00  4:00  0:00     0:00       0.0%         0.0%      0.00    0.00

    Cost before      259.00
    Saving            75.00
    Cost now         184.00
    Budget           183.00
    Saving not made    1.00

    """
  check_command(input, CommandResult { exit_code: 1, stdout })
}

test "naming half an hour doesn't cost a volunteer her whole week" with scenarios {
  input = """
    \{"week_starts": "2027-01-11", "budget": 420, "minimum_shift_hours": 3,
     "cover": [\{"time": "08:00-12:00", "people": 1}], "staff": [
      \{"name": "Cy", "rate": 15, "shifts": ["mon 08:00-12:00", "tue 08:00-12:00"],
       "volunteer_times": ["mon 11:45-12:00", "tue 11:45-12:00"]},
      \{"name": "Di", "rate": 15, "shifts": ["mon 08:00-12:00", "tue 08:00-12:00",
       "wed 08:00-12:00", "thu 08:00-12:00", "fri 08:00-12:00", "sat 08:00-12:00",
       "sun 08:00-12:00"]}]}
    """
  stdout = """
    Revised roster for the week of 2027-01-11

    Name  Shift                   Was
    Cy    Mon 11 Jan 08:00-12:00
          Tue 12 Jan 08:00-12:00
    Di    removed                 Mon 11 Jan 08:00-12:00
          removed                 Tue 12 Jan 08:00-12:00
          Wed 13 Jan 08:00-12:00
          Thu 14 Jan 08:00-12:00
          Fri 15 Jan 08:00-12:00
          Sat 16 Jan 08:00-12:00
          Sun 17 Jan 08:00-12:00

    Hours lost

    Name    Was    Now  Lost  Offered  This week  With recent  Late pay  Saving
    Cy     8:00   8:00  0:00     0:30       0.0%         0.0%      0.00    0.00
    Di    28:00  20:00  8:00     0:00      28.6%        28.6%      0.00  120.00

    Cost before      540.00
    Saving           120.00
    Cost now         420.00
    Budget           420.00
    Saving not made    0.00

    """
  check_command(input, CommandResult { stdout })
}

test "nor does naming an hour cost her a shift that recent weeks would spare" with scenarios {
  input = """
    \{"week_starts": "2027-01-11", "minimum_shift_hours": 4, "budget": 90,
     "cover": [\{"days": ["mon"], "time": "08:00-14:00", "people": 1}], "staff": [
      \{"name": "Cy", "rate": 15, "shifts": ["mon 08:00-14:00"], "recent_weeks": [\{"rostered": 20,
       "lost": 8}], "volunteer_times": ["mon 13:00-14:00"]},
      \{"name": "Di", "rate": 15, "shifts": ["mon 08:00-14:00"], "recent_weeks": [\{"rostered": 20,
       "lost": 0}]}]}
    """
  stdout = """
    Revised roster for the week of 2027-01-11

    Name  Shift                   Was
    Cy    Mon 11 Jan 08:00-14:00
    Di    removed                 Mon 11 Jan 08:00-14:00

    Hours lost

    Name   Was   Now  Lost  Offered  This week  With recent  Late pay  Saving
    Cy    6:00  6:00  0:00     1:00       0.0%        30.8%      0.00    0.00
    Di    6:00  0:00  6:00     0:00     100.0%        23.1%      0.00   90.00

    Cost before      180.00
    Saving            90.00
    Cost now          90.00
    Budget            90.00
    Saving not made    0.00

    """
  check_command(input, CommandResult { stdout })
}

test "naming time in the middle of a shift doesn't move the cut to another day" with scenarios {
  input = """
    \{"week_starts": "2027-01-11", "budget": 435, "minimum_shift_hours": 4,
     "cover": [\{"days": ["tue"], "time": "08:00-17:00", "people": 1}, \{"days": ["thu"],
     "time": "08:00-12:00", "people": 1}], "staff": [
      \{"name": "Ann", "rate": 15, "shifts": ["mon 08:00-17:00", "fri 08:00-17:00"],
       "volunteer_times": ["fri 13:00-16:00"]},
      \{"name": "Ben", "rate": 15, "shifts": ["tue 08:00-17:00", "thu 08:00-17:00"]}]}
    """
  stdout = """
    Revised roster for the week of 2027-01-11

    Name  Shift                   Was
    Ann   Mon 11 Jan 08:00-17:00
          Fri 15 Jan 08:00-13:00  Fri 15 Jan 08:00-17:00
    Ben   Tue 12 Jan 08:00-17:00
          Thu 14 Jan 08:00-14:00  Thu 14 Jan 08:00-17:00

    Hours lost

    Name    Was    Now  Lost  Offered  This week  With recent  Late pay  Saving
    Ann   18:00  14:00  4:00     3:00      22.2%        22.2%      0.00   60.00
    Ben   18:00  15:00  3:00     0:00      16.7%        16.7%      0.00   45.00

    Cost before      540.00
    Saving           105.00
    Cost now         435.00
    Budget           435.00
    Saving not made    0.00

    """
  check_command(input, CommandResult { stdout })
}

test "nor does naming time that stops a minute short of the end" with scenarios {
  input = """
    \{"week_starts": "2027-01-11", "budget": 390, "minimum_shift_hours": 4,
     "cover": [\{"days": ["tue"], "time": "16:00-24:00", "people": 1}, \{"days": ["thu"],
     "time": "16:00-20:00", "people": 1}], "staff": [
      \{"name": "Ann", "rate": 15, "shifts": ["mon 16:00-24:00", "fri 16:00-24:00"],
       "volunteer_times": ["fri 20:00-23:59"]},
      \{"name": "Ben", "rate": 15, "shifts": ["tue 16:00-24:00", "thu 16:00-24:00"]}]}
    """
  stdout = """
    Revised roster for the week of 2027-01-11

    Name  Shift                   Was
    Ann   Mon 11 Jan 16:00-00:00
          Fri 15 Jan 16:00-20:00  Fri 15 Jan 16:00-00:00
    Ben   Tue 12 Jan 16:00-00:00
          Thu 14 Jan 16:00-22:00  Thu 14 Jan 16:00-00:00

    Hours lost

    Name    Was    Now  Lost  Offered  This week  With recent  Late pay  Saving
    Ann   16:00  12:00  4:00     3:59      25.0%        25.0%      0.00   60.00
    Ben   16:00  14:00  2:00     0:00      12.5%        12.5%      0.00   30.00

    Cost before      480.00
    Saving            90.00
    Cost now         390.00
    Budget           390.00
    Saving not made    0.00

    """
  check_command(input, CommandResult { stdout })
}

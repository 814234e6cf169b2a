// Whose shift is removed, where a volunteer named only part of hers.
import server/scenarios { CommandResult }
import ./command { check_command }

test "naming half an hour doesn't cost a volunteer her whole week" with scenarios {
  input = """
    \{"week_starts": "2027-01-11", "budget": 420, "minimum_shift_hours": 3,
     "cover": [\{"time": "08:00-12:00", "people": 1}], "staff": [
      \{"name": "Cy", "rate": 15, "shifts": ["mon 08:00-12:00", "tue 08:00-12:00"],
       "volunteer_times": ["mon 11:45-12:00", "tue 11:45-12:00"]},
      \{"name": "Di", "rate": 15, "shifts": ["mon 08:00-12:00", "tue 08:00-12:00",
       "wed 08:00-12:00", "thu 08:00-12:00", "fri 08:00-12:00", "sat 08:00-12:00",
       "sun 08:00-12:00"]}]}
    """
  stdout = """
    Revised roster for the week of 2027-01-11

    Name  Shift                   Was
    Cy    Mon 11 Jan 08:00-12:00
          Tue 12 Jan 08:00-12:00
    Di    removed                 Mon 11 Jan 08:00-12:00
          removed                 Tue 12 Jan 08:00-12:00
          Wed 13 Jan 08:00-12:00
          Thu 14 Jan 08:00-12:00
          Fri 15 Jan 08:00-12:00
          Sat 16 Jan 08:00-12:00
          Sun 17 Jan 08:00-12:00

    Hours lost

    Name    Was    Now  Lost  Offered  This week  With recent  Late pay  Saving
    Cy     8:00   8:00  0:00     0:30       0.0%         0.0%      0.00    0.00
    Di    28:00  20:00  8:00     0:00      28.6%        28.6%      0.00  120.00

    Cost before      540.00
    Saving           120.00
    Cost now         420.00
    Budget           420.00
    Saving not made    0.00

    """
  check_command(input, CommandResult { stdout })
}

test "naming an hour doesn't cost a volunteer a shift that recent weeks would spare"
    with scenarios {
  input = """
    \{"week_starts": "2027-01-11", "minimum_shift_hours": 4, "budget": 90,
     "cover": [\{"days": ["mon"], "time": "08:00-14:00", "people": 1}], "staff": [
      \{"name": "Cy", "rate": 15, "shifts": ["mon 08:00-14:00"], "recent_weeks": [\{"rostered": 20,
       "lost": 8}], "volunteer_times": ["mon 13:00-14:00"]},
      \{"name": "Di", "rate": 15, "shifts": ["mon 08:00-14:00"], "recent_weeks": [\{"rostered": 20,
       "lost": 0}]}]}
    """
  stdout = """
    Revised roster for the week of 2027-01-11

    Name  Shift                   Was
    Cy    Mon 11 Jan 08:00-14:00
    Di    removed                 Mon 11 Jan 08:00-14:00

    Hours lost

    Name   Was   Now  Lost  Offered  This week  With recent  Late pay  Saving
    Cy    6:00  6:00  0:00     1:00       0.0%        30.8%      0.00    0.00
    Di    6:00  0:00  6:00     0:00     100.0%        23.1%      0.00   90.00

    Cost before      180.00
    Saving            90.00
    Cost now          90.00
    Budget            90.00
    Saving not made    0.00

    """
  check_command(input, CommandResult { stdout })
}

test "if either shift would do just as well, the one that was partly named is spared"
    with scenarios {
  input = """
    \{"week_starts": "2027-01-11", "budget": 90, "minimum_shift_hours": 4, "step_minutes": 60,
     "cover": [
      \{"days": ["mon"], "time": "08:00-14:00", "people": 1}],
     "staff": [
      \{"name": "Cy", "rate": 15, "shifts": ["mon 08:00-14:00"],
       "volunteer_times": ["mon 13:00-14:00"]},
      \{"name": "Di", "rate": 15, "shifts": ["mon 08:00-14:00"]}]}
    """
  stdout = """
    Revised roster for the week of 2027-01-11

    Name  Shift                   Was
    Cy    Mon 11 Jan 08:00-14:00
    Di    removed                 Mon 11 Jan 08:00-14:00

    Hours lost

    Name   Was   Now  Lost  Offered  This week  With recent  Late pay  Saving
    Cy    6:00  6:00  0:00     1:00       0.0%         0.0%      0.00    0.00
    Di    6:00  0:00  6:00     0:00     100.0%       100.0%      0.00   90.00

    Cost before      180.00
    Saving            90.00
    Cost now          90.00
    Budget            90.00
    Saving not made    0.00

    """
  check_command(input, CommandResult { stdout })
}

test "a partly named shift is removed if sparing it would save more and be no more even"
    with scenarios {
  input = """
    \{"week_starts": "2027-01-11", "budget": 80, "minimum_shift_hours": 4, "step_minutes": 60,
     "cover": [
      \{"days": ["mon"], "time": "08:00-14:00", "people": 1}],
     "staff": [
      \{"name": "Cy", "rate": 15, "shifts": ["mon 08:00-14:00"],
       "volunteer_times": ["mon 13:00-14:00"]},
      \{"name": "Di", "rate": 16, "shifts": ["mon 08:00-14:00"]}]}
    """
  stdout = """
    Revised roster for the week of 2027-01-11

    Name  Shift                   Was
    Cy    removed                 Mon 11 Jan 08:00-14:00
    Di    Mon 11 Jan 08:00-14:00

    Hours lost

    Name   Was   Now  Lost  Offered  This week  With recent  Late pay  Saving
    Cy    6:00  0:00  6:00     1:00     100.0%       100.0%      0.00   90.00
    Di    6:00  6:00  0:00     0:00       0.0%         0.0%      0.00    0.00

    Cost before      186.00
    Saving            90.00
    Cost now          96.00
    Budget            80.00
    Saving not made   16.00

    """
  check_command(input, CommandResult { exit_code: 1, stdout })
}

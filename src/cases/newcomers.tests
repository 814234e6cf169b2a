// How the weeks before someone joined are credited.
import server/scenarios { CommandResult }
import ./command { check_command }

test "a newcomer shares a small cut with those who lost time before she joined" with scenarios {
  input = """
    \{"week_starts": "2027-01-11", "budget": 468, "minimum_shift_hours": 4,
     "cover": [\{"time": "08:00-15:00", "people": 1, "days": ["mon", "tue", "wed"]}], "staff": [
      \{"name": "Ann", "rate": 16, "shifts": ["mon 08:00-18:00"],
       "recent_weeks": [\{"rostered": 10, "lost": 1}, \{"rostered": 10, "lost": 1},
       \{"rostered": 10, "lost": 1}]},
      \{"name": "Ben", "rate": 16, "shifts": ["tue 08:00-18:00"],
       "recent_weeks": [\{"rostered": 10, "lost": 1}, \{"rostered": 10, "lost": 1},
       \{"rostered": 10, "lost": 1}]},
      \{"name": "Nia", "rate": 16, "shifts": ["wed 08:00-18:00"]}]}
    """
  stdout = """
    Revised roster for the week of 2027-01-11

    Name  Shift                   Was
    Ann   Mon 11 Jan 08:00-17:45  Mon 11 Jan 08:00-18:00
    Ben   Tue 12 Jan 08:00-17:45  Tue 12 Jan 08:00-18:00
    Nia   Wed 13 Jan 08:00-17:45  Wed 13 Jan 08:00-18:00

    Hours lost

    Name    Was   Now  Lost  Offered  This week  With recent  Late pay  Saving
    Ann   10:00  9:45  0:15     0:00       2.5%         8.1%      0.00    4.00
    Ben   10:00  9:45  0:15     0:00       2.5%         8.1%      0.00    4.00
    Nia   10:00  9:45  0:15     0:00       2.5%         8.1%      0.00    4.00

    Cost before      480.00
    Saving            12.00
    Cost now         468.00
    Budget           468.00
    Saving not made    0.00

    """
  check_command(input, CommandResult { stdout })
}

test "each missing week is credited as it went for the one a quarter of the way down"
    with scenarios {
  input = """
    \{"week_starts": "2027-01-11", "budget": 1264, "minimum_shift_hours": 4, "cover": [],
     "staff": [
      \{"name": "Ann", "rate": 16, "shifts": ["mon 08:00-16:00"],
       "recent_weeks": [\{"rostered": 40, "lost": 0}, \{"rostered": 40, "lost": 0},
       \{"rostered": 40, "lost": 0}]},
      \{"name": "Ben", "rate": 16, "shifts": ["mon 08:00-16:00"],
       "recent_weeks": [\{"rostered": 20, "lost": 8}, \{"rostered": 20, "lost": 0},
       \{"rostered": 20, "lost": 0}]},
      \{"name": "Cy", "rate": 16, "shifts": ["mon 08:00-16:00"],
       "recent_weeks": [\{"rostered": 20, "lost": 2}, \{"rostered": 10, "lost": 2},
       \{"rostered": 20, "lost": 0}]},
      \{"name": "Di", "rate": 16, "shifts": ["mon 08:00-16:00"],
       "recent_weeks": [\{"rostered": 20, "lost": 1}, \{"rostered": 20, "lost": 1},
       \{"rostered": 20, "lost": 9}]},
      \{"name": "Eli", "rate": 16, "shifts": ["mon 08:00-16:00"],
       "recent_weeks": [\{"rostered": 20, "lost": 1}, \{"rostered": 20, "lost": 0},
       \{"rostered": 20, "lost": 0}]},
      \{"name": "Flo", "rate": 16, "shifts": ["mon 08:00-16:00"],
       "recent_weeks": [\{"rostered": 0, "lost": 0}, \{"rostered": 0, "lost": 0},
       \{"rostered": 20, "lost": 2}]},
      \{"name": "Gus", "rate": 16, "shifts": ["mon 08:00-16:00"],
       "recent_weeks": [\{"rostered": 20, "lost": 0}, \{"rostered": 20, "lost": 3},
       \{"rostered": 20, "lost": 0}]},
      \{"name": "Max", "rate": 16, "shifts": ["mon 08:00-16:00"],
       "recent_weeks": [\{"rostered": 20, "lost": 10}, \{"rostered": 20, "lost": 0}]},
      \{"name": "Nia", "rate": 16, "shifts": ["mon 08:00-16:00"],
       "recent_weeks": [\{"rostered": 16, "lost": 1}]},
      \{"name": "Oz", "rate": 16, "shifts": ["mon 08:00-15:00"]}]}
    """
  stdout = """
    Revised roster for the week of 2027-01-11

    Name  Shift                   Was
    Ann   Mon 11 Jan 08:00-16:00
    Ben   Mon 11 Jan 08:00-16:00
    Cy    Mon 11 Jan 08:00-16:00
    Di    Mon 11 Jan 08:00-16:00
    Eli   Mon 11 Jan 08:00-16:00
    Flo   Mon 11 Jan 08:00-16:00
    Gus   Mon 11 Jan 08:00-16:00
    Max   Mon 11 Jan 08:00-16:00
    Nia   Mon 11 Jan 08:00-16:00
    Oz    Mon 11 Jan 08:00-15:00

    Hours lost

    Name   Was   Now  Lost  Offered  This week  With recent  Late pay  Saving
    Ann   8:00  8:00  0:00     0:00       0.0%         0.0%      0.00    0.00
    Ben   8:00  8:00  0:00     0:00       0.0%        11.8%      0.00    0.00
    Cy    8:00  8:00  0:00     0:00       0.0%         6.9%      0.00    0.00
    Di    8:00  8:00  0:00     0:00       0.0%        16.2%      0.00    0.00
    Eli   8:00  8:00  0:00     0:00       0.0%         1.5%      0.00    0.00
    Flo   8:00  8:00  0:00     0:00       0.0%         7.1%      0.00    0.00
    Gus   8:00  8:00  0:00     0:00       0.0%         4.4%      0.00    0.00
    Max   8:00  8:00  0:00     0:00       0.0%        23.6%      0.00    0.00
    Nia   8:00  8:00  0:00     0:00       0.0%         7.8%      0.00    0.00
    Oz    7:00  7:00  0:00     0:00       0.0%        10.0%      0.00    0.00

    Cost before      1264.00
    Saving              0.00
    Cost now         1264.00
    Budget           1264.00
    Saving not made     0.00

    """
  check_command(input, CommandResult { stdout })
}

{
  "week_starts": "2027-01-11",
  "budget": 525,
  "minimum_shift_hours": 4,
  "cover": [{"days": ["mon", "tue"], "time": "08:00-20:00", "people": 1}],
  "staff": [
    {"name": "Ann", "rate": 15, "shifts": ["mon 08:00-16:00", "tue 08:00-16:00"]},
    {"name": "Ben", "rate": 15, "shifts": ["mon 12:00-20:00"]},
    {"name": "Cy", "rate": 15, "shifts": ["mon 10:00-18:00", "tue 12:00-20:00"],
     "volunteer_hours": 3.5}
  ]
}

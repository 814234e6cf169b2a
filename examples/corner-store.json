{
  "week_starts": "2027-01-11",
  "time_zone": "America/Chicago",
  "budget": 2150,
  "minimum_shift_hours": 4,
  "notice": {"given": "2027-01-09T09:00", "owed_hours": 72, "late_pay_percent": 50},
  "cover": [
    {"time": "06:00-22:00", "people": 1},
    {"days": ["fri", "sat"], "time": "16:00-19:00", "people": 2}
  ],
  "staff": [
    {
      "name": "Ann",
      "rate": 18.50,
      "guaranteed_hours": 36,
      "recent_weeks": [{"rostered": 40}, {"rostered": 40}],
      "shifts": ["mon 06:00-14:00", "tue 06:00-14:00", "wed 06:00-14:00", "thu 06:00-14:00",
                 "fri 06:00-14:00"]
    },
    {
      "name": "Ben",
      "rate": 16.25,
      "benefit_thresholds": [30],
      "recent_weeks": [{"rostered": 36}, {"rostered": 36, "lost": 1}],
      "shifts": ["mon 13:00-22:00", "tue 13:00-22:00", "wed 13:00-22:00", "sat 06:00-15:00"]
    },
    {
      "name": "Cleo",
      "rate": 16.00,
      "volunteer_hours": 4,
      "recent_weeks": [{"rostered": 24}, {"rostered": 28}],
      "shifts": ["thu 12:00-22:00", "fri 12:00-20:00", "sat 12:00-20:00"],
      "off_register_shifts": ["tue 08:00-12:00"]
    },
    {
      "name": "Dev",
      "rate": 15.50,
      "recent_weeks": [{"rostered": 24, "lost": 1}, {"rostered": 24}],
      "shifts": ["wed 10:00-16:00", "fri 15:00-22:00", "sun 06:00-15:00"]
    },
    {
      "name": "Eli",
      "rate": 15.00,
      "recent_weeks": [{"rostered": 20, "lost": 5}],
      "shifts": ["sat 15:00-22:00", "sun 13:00-22:00"]
    }
  ]
}

{
  "week_starts": "2027-01-11",
  "budget": 200,
  "minimum_shift_hours": 4,
  "cover": [
    {"days": ["mon"], "time": "14:00-22:00", "people": 1},
    {"days": ["mon"], "time": "14:00-22:00", "people": 1, "role": "keys", "in_store": true},
    {"days": ["mon"], "time": "17:00-22:00", "people": 1, "role": "alcohol"},
    {"days": ["mon"], "time": "20:00-22:00", "people": 2, "in_store": true}
  ],
  "staff": [
    {
      "name": "Ann",
      "rate": 18,
      "roles": ["keys", "alcohol"],
      "shifts": ["mon 15:00-18:00"],
      "off_register_shifts": ["mon 18:00-22:00"]
    },
    {"name": "Ben", "rate": 16, "roles": ["alcohol"], "shifts": ["mon 14:00-22:00"]},
    {"name": "Cy", "rate": 16, "shifts": ["mon 16:00-22:00"]}
  ]
}

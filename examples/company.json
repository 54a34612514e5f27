{
  "first_year": 2001,
  "year_end": { "method": "nearest", "weekday": "saturday", "month": "january" },
  "transition": {
    "first_day": "2018-02-04",
    "days": 147,
    "new_year_end": { "method": "last", "weekday": "saturday", "month": "june" }
  }
}

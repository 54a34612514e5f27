{ "first_year": 2001, "year_end": { "method": "last", "weekday": "saturday", "month": "june" } }

// The `date` command, and the settings that every command reads.

import server/scenarios { CommandResult, run_command, write_file }
import ../main { company, failure, with_tool }

fn with_settings_changed(from: Str, to: Str) -> CommandResult {
  write_file("changed.json", company.replace(from, to))
  run_command("-c changed.json date 'fiscal year end plus 7' 2016-12-01")
}

test "one rule and trigger" with scenarios {
  stdout = """
    Cutoff:       2024-06-29
    Counted from: FY2017 (2016-01-31 to 2017-01-28)
    Counted to:   FY2024 (2023-06-25 to 2024-06-29)
    Note:         FY2018 has 53 weeks
    Note:         TY2018 is a transition year of 147 days
    Note:         FY2024 has 53 weeks
    Note:         counted to a later close to make up for the transition

    """
  with_tool(() => {
    expect run_command("-c company.json date 'fiscal year end plus seven' 2016-12-01")
      == CommandResult { stdout }
  })
}

test "a short year isn't the year after a trigger" with scenarios {
  rule = "close of the fiscal year after termination plus three"
  stdout = """
    Cutoff:       2022-06-25
    Counted from: FY2019 (2018-07-01 to 2019-06-29)
    Counted to:   FY2022 (2021-06-27 to 2022-06-25)
    Note:         FY2018 has 53 weeks
    Note:         TY2018 is a transition year of 147 days
    Note:         passed over TY2018 because it is short

    """
  with_tool(() => {
    expect run_command("-c company.json date '{rule}' 2018-02-03") == CommandResult { stdout }
  })
}

test "a short quarter isn't the quarter after a trigger" with scenarios {
  rule = "close of the fiscal quarter after termination plus three"
  stdout = """
    Cutoff:       2021-09-25
    Counted from: FY2019 Q1 (2018-07-01 to 2018-09-29)
    Counted to:   FY2022 Q1 (2021-06-27 to 2021-09-25)
    Note:         TY2018 is a transition year of 147 days
    Note:         passed over TY2018 Q2 because it is short

    """
  with_tool(() => {
    expect run_command("-c company.json date '{rule}' 2018-05-05") == CommandResult { stdout }
  })
}

test "a short month isn't the month after a trigger" with scenarios {
  rule = "close of the fiscal month after payment plus 0"
  stdout = """
    Cutoff:       2018-06-23
    Counted from: FY2019 M1 (2018-05-27 to 2018-06-23)
    Counted to:   FY2019 M1 (2018-05-27 to 2018-06-23)
    Note:         TY2018 is a transition year of 112 days
    Note:         passed over TY2018 M4 because it is short

    """
  with_tool(() => {
    write_file("may.json", company.replace("147", "112").replace("june", "may"))
    expect run_command("-c may.json date '{rule}' 2018-04-15") == CommandResult { stdout }
  })
}

test "the date that's printed is the anniversary, if the close is too early" with scenarios {
  stdout = """
    Cutoff:       2021-06-27
    Counted from: FY2020 (2019-06-30 to 2020-06-27)
    Counted to:   FY2021 (2020-06-28 to 2021-06-26)
    Note:         kept 1 day past the fiscal close to make full calendar years

    """
  with_tool(() => {
    expect run_command("-c company.json date 'fiscal year end plus 1' 2020-06-27")
      == CommandResult { stdout }
  })
}

test "a trigger on February 29 has its anniversary on March 1" with scenarios {
  february = `{ "first_year": 2001, "year_end": `
    + `{ "method": "last", "weekday": "saturday", "month": "february" } }`
  stdout = """
    Cutoff:       2021-03-01
    Counted from: FY2020 (2019-02-24 to 2020-02-29)
    Counted to:   FY2021 (2020-03-01 to 2021-02-27)
    Note:         FY2020 has 53 weeks
    Note:         kept 2 days past the fiscal close to make full calendar years

    """
  with_tool(() => {
    write_file("february.json", february)
    expect run_command("-c february.json date 'fiscal year end plus one' 2020-02-29")
      == CommandResult { stdout }
  })
}

test "a rule or a trigger that's refused" with scenarios {
  with_tool(() => {
    expect run_command("-c company.json date 'fiscal year end plus 7 moons' 2016-12-01")
      == failure(1, `the rule has "moons" where it needs a unit (only years are known)`)
    expect run_command("-c company.json date 'fiscal year end plus 7' 1999-12-01")
      == failure(1, "the trigger is outside the fiscal calendar")
    expect run_command("-c company.json date 'fiscal year end plus 7' 2019-02-29")
      == failure(2, "TRIGGER must be a date, such as 2026-01-02 (see --help)")
  })
}

test "date refuses a second rule or a second calendar" with scenarios {
  rule = "'fiscal year end plus 30'"
  with_tool(() => {
    expect run_command("-c company.json date {rule} 'fiscal year end plus 1' 2019-03-15")
      == failure(2, "too many arguments for RULE TRIGGER: expected 2 (see --help)")
    expect run_command("-c other.json --calendar company.json date {rule} 2019-03-15")
      == failure(2, "--calendar was given twice (see --help)")
  })
}

test "settings that can't be used" with scenarios {
  with_tool(() => {
    expect run_command("-c none.json date 'fiscal year end plus 7' 2016-12-01")
      == failure(2, "none.json: no such file or folder")
    expect with_settings_changed("147", "140") == failure(
      2,
      "changed.json: the transition's last day has to be a year end under new_year_end",
    )
    expect with_settings_changed("147", "511")
      == failure(2, `changed.json: "transition.days": must be 1 to 363`)
    expect with_settings_changed("transition", "transitoin")
      == failure(2, "changed.json: line 4: transitoin isn't allowed here. Did you mean transition?")
  })
}

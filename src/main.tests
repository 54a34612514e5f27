// These tests run the real main, with the real C calendar, on a simulated machine.
import server/scenarios { CommandResult, run_command, write_file }

const company: Str = embed "../examples/company.json"

fn with_tool(scene: fn()) {
  scenarios.run(main, autostart: false, files: [("company.json", company)], scene)
}

fn failure(exit_code: u8, message: Str) -> CommandResult {
  CommandResult { exit_code, stderr: "fiscal-cutoff: {message}\n" }
}

test "one rule and trigger" with scenarios {
  stdout = """
    Cutoff:       2023-12-01
    Counted from: FY2017 (2016-01-31 to 2017-01-28)
    Counted to:   FY2023 (2022-06-26 to 2023-06-24)
    Note:         FY2018 has 53 weeks
    Note:         TY2018 is a transition year of 147 days
    Note:         kept 160 days past the fiscal close to make full calendar years

    """
  with_tool(() => {
    expect run_command("-c company.json date 'fiscal year end plus seven' 2016-12-01")
      == CommandResult { stdout }
  })
}

test "a rule or a trigger that's refused" with scenarios {
  with_tool(() => {
    expect run_command("-c company.json date 'fiscal year end plus 7 moons' 2016-12-01")
      == failure(1, `the rule has "moons" where it needs a unit (only years are known)`)
    expect run_command("-c company.json date 'fiscal year end plus 7' 1999-12-01")
      == failure(1, "the trigger is outside the fiscal calendar")
    expect run_command("-c company.json date 'fiscal year end plus 7' 2019-02-29")
      == failure(2, "TRIGGER must be a date, such as 2026-01-02 (see --help)")
  })
}

fn with_settings_changed(from: Str, to: Str) -> CommandResult {
  write_file("changed.json", company.replace(from, to))
  run_command("-c changed.json date 'fiscal year end plus 7' 2016-12-01")
}

test "settings that can't be used" with scenarios {
  with_tool(() => {
    expect run_command("-c none.json date 'fiscal year end plus 7' 2016-12-01")
      == failure(2, "none.json: no such file or folder")
    expect with_settings_changed("147", "140") == failure(
      2,
      "changed.json: the transition's last day has to be a year end under new_year_end",
    )
    expect with_settings_changed("147", "511")
      == failure(2, `changed.json: "transition.days": must be 1 to 363`)
    expect with_settings_changed("transition", "transitoin")
      == failure(2, "changed.json: line 4: transitoin isn't allowed here. Did you mean transition?")
  })
}

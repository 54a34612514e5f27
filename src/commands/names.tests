// The way that a name was typed mustn't hide a column, a rule or a hold from any command.

import server/scenarios { CommandResult }
import ../main {
  failure, list_header, run_disposal, run_records, seven_years, seven_years_quoted, with_tool,
}

test "--rule can't override a rule column whose name has a character that doesn't show"
    with scenarios {
  // A no-break space comes from pasted text, a byte-order mark from joining two exports, and a
  // control character from a barcode scanner.
  name = each("rule\u{a0}", "\u{feff}rule", "rule\u{1f}")
  input = "id,trigger,{name}\nA,2019-03-15,fiscal year end plus 30\n"
  with_tool(() => {
    expect run_records(input, "--rule 'fiscal year end plus 1'")
      == failure(2, "in.csv: it has a rule column, so --rule can't be used")
  })
}

test "another kind of space or hyphen hides no hold or rule" with scenarios {
  inventory = """
    id,series,trigger
    Box 12,AP,2010-01-01
    Box  12,AP,2010-01-01
    Box\u{a0}12,AP,2010-01-01
    Box12,AP,2010-01-01
    Box-12,AP,2010-01-01
    B9,AP-1,2010-01-01
    B10,AP\u{2013}1,2010-01-01
    """
  schedule = """
    series,rule
    AP,fiscal year end plus 7
    AP-1,fiscal year end plus 7
    AP\u{2011}1,permanent
    """
  stdout = list_header() + """
    Box 12,AP,2010-01-01,held,Suit,{seven_years}
    Box  12,AP,2010-01-01,held,Suit,{seven_years}
    "Box\u{a0}12","AP","2010-01-01","held","Suit",{seven_years_quoted}
    Box12,AP,2010-01-01,due,,{seven_years}
    Box-12,AP,2010-01-01,due,,{seven_years}
    B9,AP-1,2010-01-01,permanent,,permanent,,,,,
    B10,AP\u{2013}1,2010-01-01,permanent,,permanent,,,,,

    """
  with_tool(() => {
    expect run_disposal(inventory, schedule, "matter,id,series\nSuit,Box 12,\n")
      == CommandResult { stdout }
  })
}

test "a control character hides no hold or rule, and doesn't fill an id" with scenarios {
  inventory = """
    id,series,trigger
    B1,AP,2010-01-01
    B1\u{1d},AP,2010-01-01
    B\u{7f}1,AP,2010-01-01
    B2,GOV,2010-01-01
    \u{1f},AP,2010-01-01
    B3,AP,2010-01-01
    """
  schedule = """
    series,rule
    AP,fiscal year end plus 7
    GOV,fiscal year end plus 7
    GOV\u{1f},permanent
    """
  stdout = list_header() + """
    B1,AP,2010-01-01,held,Suit,{seven_years}
    "B1\u{1d}","AP","2010-01-01","held","Suit",{seven_years_quoted}
    B\u{7f}1,AP,2010-01-01,held,Suit,{seven_years}
    B2,GOV,2010-01-01,permanent,,permanent,,,,,
    "\u{1f}","AP","2010-01-01","refused","","","","","","","the id is blank"
    B3,AP,2010-01-01,due,,{seven_years}

    """
  stderr = """
    fiscal-cutoff: inventory.csv: line 6: the id is blank
    fiscal-cutoff: refused 1 of 6 rows

    """
  with_tool(() => {
    expect run_disposal(inventory, schedule, "matter,id,series\nSuit,B1,\n")
      == CommandResult { exit_code: 1, stdout, stderr }
  })
}

test "an accent counts however it's typed, and the dot of an i doesn't" with scenarios {
  inventory = """
    id,series,trigger
    Caf\u{e9}-1,AP,2010-01-01
    CAFE\u{301}-1,AP,2010-01-01
    Cafe-1,AP,2010-01-01
    i\u{307}zmir,AP,2010-01-01
    \u{ed}zmir,AP,2010-01-01
    """
  schedule = """
    series,rule
    AP,fiscal year end plus 7
    HR,fiscal year end plus 7
    """
  hold_list = """
    matter,id,series
    Suit,caf\u{e9}-1,
    Audit,\u{130}ZM\u{130}R,
    """
  stdout = list_header() + """
    Caf\u{e9}-1,AP,2010-01-01,held,Suit,{seven_years}
    CAFE\u{301}-1,AP,2010-01-01,held,Suit,{seven_years}
    Cafe-1,AP,2010-01-01,due,,{seven_years}
    i\u{307}zmir,AP,2010-01-01,held,Audit,{seven_years}
    \u{ed}zmir,AP,2010-01-01,due,,{seven_years}

    """
  with_tool(() => {
    expect run_disposal(inventory, schedule, hold_list) == CommandResult { stdout }
  })
}

test "Turkish capitals hide no hold, rule or chosen row" with scenarios {
  inventory = """
    id,series,trigger,owner
    SATIŞ-1,AP,2010-01-01,SATIŞ
    Satış-1,AP,2010-01-01,Satış
    B2,idari,2010-01-01,Satış
    B3,AP,2010-01-01,Satis
    B4,AP,2010-01-01,satış
    """
  schedule = """
    series,rule
    AP,fiscal year end plus 7
    idari,fiscal year end plus 7
    İDARİ,permanent
    """
  stdout = list_header("id,series,trigger,owner") + """
    SATIŞ-1,AP,2010-01-01,SATIŞ,held,Suit,{seven_years}
    Satış-1,AP,2010-01-01,Satış,held,Suit,{seven_years}
    B2,idari,2010-01-01,Satış,permanent,,permanent,,,,,
    B4,AP,2010-01-01,satış,due,,{seven_years}

    """
  hold_list = "matter,id,series\nSuit,SATIŞ-1,\n"
  with_tool(() => {
    expect run_disposal(inventory, schedule, hold_list, only: "owner=Satış")
      == CommandResult { stdout }
  })
}

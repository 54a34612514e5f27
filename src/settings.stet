// The company's settings, from which its fiscal calendar is built.

import json { Json }
import time { Date }

pub type Weekday = monday | tuesday | wednesday | thursday | friday | saturday | sunday

pub type Month =
  | january
  | february
  | march
  | april
  | may
  | june
  | july
  | august
  | september
  | october
  | november
  | december

// A year ends on the last such weekday of the month, or on the one nearest the month's last day.
pub type Method = last | nearest

pub data YearEnd { method: Method, weekday: Weekday, month: Month }

pub type FirstYear = Int where 1 <= it <= 9998
pub type TransitionDays = Int where 1 <= it <= 363

// The short year that bridged the old year end and the new one.
pub data Transition { first_day: Date, days: TransitionDays, new_year_end: YearEnd }

pub data Settings { first_year: FirstYear, year_end: YearEnd, transition: Transition? }

Settings is Json

// An unknown field is refused, so that a misspelled "transition" can't quietly change the calendar.
pub fn parse(source: [u8]) -> Settings { json.decode_strict<Settings>(source) }

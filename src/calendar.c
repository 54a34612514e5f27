// Answers the port in calendar.stet, by calling the module in c/. The types of the port's parameters
// keep every number in the range that the module needs, so each fits in an int.
// files: c
// cc: -Ic c/fiscal.c
#include <stdlib.h>

#include "fiscal.h"
#include "stet.h"

static fiscal_calendar *unwrap(Engine *self) { return (fiscal_calendar *)self; }

static fiscal_date to_date(TimeDate date) { return (fiscal_date){date.year, date.month, date.day}; }

static TimeDate from_date(fiscal_date date) { return (TimeDate){date.year, date.month, date.day}; }

static fiscal_year_end to_year_end(YearEnd year_end) {
  return (fiscal_year_end){
      .method = year_end.method == Method_nearest ? FISCAL_NEAREST : FISCAL_LAST,
      .weekday = year_end.weekday - Weekday_monday + 1,
      .month = year_end.month - Month_january + 1,
  };
}

static FiscalYear from_year(int index, fiscal_year year) {
  return (FiscalYear){
      .index = index,
      .named_for = year.named_for,
      .is_transition = year.is_transition,
      .first_day = from_date(year.first_day),
      .last_day = from_date(year.last_day),
  };
}

static const fiscal_kind kinds[] = {
    [PeriodKind_year] = FISCAL_YEAR,
    [PeriodKind_quarter] = FISCAL_QUARTER,
    [PeriodKind_month] = FISCAL_MONTH,
};

static PeriodOrNone from_period(Engine *self, PeriodKind kind, fiscal_period period) {
  fiscal_year year;
  if (!fiscal_year_at(unwrap(self), period.year_index, &year)) abort();
  Period value = {
      .kind_ = kind,
      .year = from_year(period.year_index, year),
      .number = period.number,
      .first_day = from_date(period.first_day),
      .last_day = from_date(period.last_day),
  };
  return (PeriodOrNone){.is_some = true, .value = value};
}

static StetOutcome calendar_Engine_build(Settings given, StetOutcome ok(Engine *result)) {
  fiscal_settings settings = {given.first_year, to_year_end(given.year_end), NULL};
  fiscal_transition transition;
  if (given.transition.is_some) {
    Transition declared = given.transition.value;
    transition = (fiscal_transition){to_date(declared.first_day), declared.days,
                                     to_year_end(declared.new_year_end)};
    settings.transition = &transition;
  }

  fiscal_calendar *calendar;
  switch (fiscal_build(&settings, &calendar)) {
    case FISCAL_OK: return ok((Engine *)calendar);
    case FISCAL_BAD_TRANSITION_START: return fail_with_Mismatch(Mismatch_transition_start);
    case FISCAL_BAD_TRANSITION_END: return fail_with_Mismatch(Mismatch_transition_end);
    case FISCAL_NO_MEMORY: break;
  }
  return stet_fail("there's no memory for the fiscal calendar");
}

static void calendar_free_Engine(Engine *self) { fiscal_free(unwrap(self)); }

static FiscalYearList calendar_Engine_years(Engine *self) {
  FiscalYearList years = {0};
  fiscal_year year;
  for (int index = 0; fiscal_year_at(unwrap(self), index, &year); index++) {
    stet_push(&years, from_year(index, year));
  }
  return years;
}

static PeriodOrNone calendar_Engine_period_containing(Engine *self, PeriodKind kind,
                                                      TimeDate date) {
  fiscal_period period;
  bool is_found = fiscal_period_containing(unwrap(self), kinds[kind], to_date(date), &period);
  return is_found ? from_period(self, kind, period) : (PeriodOrNone){0};
}

static PeriodOrNone calendar_Engine_period_at(Engine *self, PeriodKind kind, int64_t year,
                                              int64_t number) {
  fiscal_period period;
  bool is_found = fiscal_period_at(unwrap(self), kinds[kind], year, number, &period);
  return is_found ? from_period(self, kind, period) : (PeriodOrNone){0};
}

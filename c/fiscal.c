#include "fiscal.h"

#include <stdlib.h>

enum { LAST_YEAR = 9999 };

/* Inside this module a date is a day number, which counts from 0000-01-01. */
typedef struct {
  int named_for;
  bool is_transition;
  long first, last;
} stored_year;

struct fiscal_calendar {
  int count;
  stored_year years[];
};

static bool is_leap(int year) { return year % 4 == 0 && (year % 100 != 0 || year % 400 == 0); }

static long days_before_year(long year) {
  return year * 365 + (year + 3) / 4 - (year + 99) / 100 + (year + 399) / 400;
}

/* Month 13 stands for the next January. */
static long first_of_month(int year, int month) {
  static const int days_before[] = {0, 31, 59, 90, 120, 151, 181, 212, 243, 273, 304, 334, 365};
  return days_before_year(year) + days_before[month - 1] + (month > 2 && is_leap(year));
}

static long day_of(fiscal_date date) { return first_of_month(date.year, date.month) + date.day - 1; }

static fiscal_date date_of(long day) {
  /* 400 years have 146,097 days, so this guess is at most one year out. */
  fiscal_date date = {(int)(day * 400 / 146097), 1, 1};
  if (days_before_year(date.year) > day) date.year--;
  if (days_before_year(date.year + 1) <= day) date.year++;
  while (first_of_month(date.year, date.month + 1) <= day) date.month++;
  date.day += (int)(day - first_of_month(date.year, date.month));
  return date;
}

/* Day 0 was a Saturday. */
static int weekday_of(long day) { return (int)((day + 5) % 7) + 1; }

static long year_end_in(fiscal_year_end rule, int year) {
  long month_end = first_of_month(year, rule.month + 1) - 1;
  long latest = rule.method == FISCAL_NEAREST ? month_end + 3 : month_end;
  return latest - (weekday_of(latest) - rule.weekday + 7) % 7;
}

/* Adds ordinary years, from the one that's named for `year`, as long as they end before `limit`.
 * Returns the day after the last one. */
static long add_years(fiscal_calendar *calendar, fiscal_year_end rule, int year, long limit) {
  long first = year_end_in(rule, year - 1) + 1;
  for (long last; (last = year_end_in(rule, year)) < limit; year++) {
    calendar->years[calendar->count++] = (stored_year){year, false, first, last};
    first = last + 1;
  }
  return first;
}

static fiscal_status add_all_years(fiscal_calendar *calendar, const fiscal_settings *settings) {
  const long limit = days_before_year(LAST_YEAR + 1);
  const fiscal_transition *transition = settings->transition;
  if (!transition) {
    add_years(calendar, settings->year_end, settings->first_year, limit);
    return FISCAL_OK;
  }

  long first = day_of(transition->first_day), last = first + transition->days - 1;
  if (add_years(calendar, settings->year_end, settings->first_year, first) != first) {
    return FISCAL_BAD_TRANSITION_START;
  }

  /* A year end can fall up to three days after its month, and so in the next calendar year. */
  int year = date_of(last - 3).year;
  if (last >= limit || year_end_in(transition->new_year_end, year) != last) {
    return FISCAL_BAD_TRANSITION_END;
  }

  calendar->years[calendar->count++] = (stored_year){year, true, first, last};
  add_years(calendar, transition->new_year_end, year + 1, limit);
  return FISCAL_OK;
}

fiscal_status fiscal_build(const fiscal_settings *settings, fiscal_calendar **calendar) {
  /* No two ordinary years are named for the same calendar year, and one more is the transition. */
  size_t capacity = (size_t)(LAST_YEAR - settings->first_year + 2);
  fiscal_calendar *built = malloc(sizeof *built + capacity * sizeof built->years[0]);
  if (!built) return FISCAL_NO_MEMORY;

  built->count = 0;
  fiscal_status status = add_all_years(built, settings);
  if (status == FISCAL_OK) {
    *calendar = built;
  } else {
    free(built);
  }
  return status;
}

void fiscal_free(fiscal_calendar *calendar) { free(calendar); }

bool fiscal_year_at(const fiscal_calendar *calendar, int index, fiscal_year *year) {
  if (index < 0 || index >= calendar->count) return false;
  stored_year stored = calendar->years[index];
  *year = (fiscal_year){stored.named_for, stored.is_transition, date_of(stored.first),
                        date_of(stored.last)};
  return true;
}

static const int months_in[] = {[FISCAL_YEAR] = 12, [FISCAL_QUARTER] = 3, [FISCAL_MONTH] = 1};

/* The day after the year's first `count` periods. */
static long day_after_periods(stored_year year, fiscal_kind kind, int count) {
  int months = count * months_in[kind];
  long day = year.first + 7 * (months / 3 * 13 + months % 3 * 4);
  return months >= 12 || day > year.last ? year.last + 1 : day;
}

static int number_containing(stored_year year, fiscal_kind kind, long day) {
  int number = 1;
  while (day_after_periods(year, kind, number) <= day) number++;
  return number;
}

bool fiscal_period_at(const fiscal_calendar *calendar, fiscal_kind kind, int year_index, int number,
                      fiscal_period *period) {
  if (year_index < 0 || year_index >= calendar->count) return false;
  stored_year year = calendar->years[year_index];
  int last_number = number_containing(year, kind, year.last);
  if (number > last_number) number = last_number;
  *period = (fiscal_period){year_index, number, date_of(day_after_periods(year, kind, number - 1)),
                            date_of(day_after_periods(year, kind, number) - 1)};
  return true;
}

bool fiscal_period_containing(const fiscal_calendar *calendar, fiscal_kind kind, fiscal_date date,
                              fiscal_period *period) {
  long day = day_of(date);
  int low = 0, high = calendar->count; /* Search for the first year that hasn't ended before day. */
  while (low < high) {
    int middle = (low + high) / 2;
    if (calendar->years[middle].last < day) {
      low = middle + 1;
    } else {
      high = middle;
    }
  }

  if (low == calendar->count || day < calendar->years[low].first) return false;
  int number = number_containing(calendar->years[low], kind, day);
  return fiscal_period_at(calendar, kind, low, number, period);
}

/* A 52-53 week fiscal calendar, in C99 with only the standard library.
 *
 * fiscal_build works out every year once. Nothing changes the calendar after that, so any number of
 * threads may query it. Dates are Gregorian, and have to be real ones in the years 0 to 9999. */
#ifndef FISCAL_H
#define FISCAL_H

#include <stdbool.h>

typedef struct {
  int year, month, day;
} fiscal_date;

typedef enum {
  FISCAL_LAST,   /* The last such weekday of the month. */
  FISCAL_NEAREST /* The one nearest the month's last day, which may be in the next month. */
} fiscal_method;

typedef struct {
  fiscal_method method;
  int weekday; /* 1 is Monday, and 7 is Sunday. */
  int month;   /* 1 is January. */
} fiscal_year_end;

typedef struct {
  fiscal_date first_day;
  int days; /* From 1 to 363. */
  fiscal_year_end new_year_end;
} fiscal_transition;

typedef struct {
  int first_year; /* From 1 to 9998. */
  fiscal_year_end year_end;
  const fiscal_transition *transition; /* NULL if the year end has never moved. */
} fiscal_settings;

typedef struct {
  int named_for; /* The calendar year of its year-end month. */
  bool is_transition;
  fiscal_date first_day, last_day;
} fiscal_year;

/* A quarter has 13 weeks, as months of 4, 4 and 5. A year's last period ends when the year does, so
 * it takes in a 53rd week, and a transition year's is cut short. */
typedef enum { FISCAL_YEAR, FISCAL_QUARTER, FISCAL_MONTH } fiscal_kind;

typedef struct {
  int year_index;
  int number; /* The first period of a year is 1. */
  fiscal_date first_day, last_day;
} fiscal_period;

typedef enum {
  FISCAL_OK,
  FISCAL_NO_MEMORY,
  FISCAL_BAD_TRANSITION_START, /* It doesn't start the day after an old year end. */
  FISCAL_BAD_TRANSITION_END    /* It doesn't end on a new year end. */
} fiscal_status;

typedef struct fiscal_calendar fiscal_calendar;

/* Builds the years from the first one to the last that ends by 9999-12-31. On FISCAL_OK, the caller
 * owns *calendar, and passes it to fiscal_free. */
fiscal_status fiscal_build(const fiscal_settings *settings, fiscal_calendar **calendar);
void fiscal_free(fiscal_calendar *calendar);

/* The first year's index is 0. Returns false if there's no such year. */
bool fiscal_year_at(const fiscal_calendar *calendar, int index, fiscal_year *year);

/* Returns false if the date is outside the calendar. */
bool fiscal_period_containing(const fiscal_calendar *calendar, fiscal_kind kind, fiscal_date date,
                              fiscal_period *period);

/* Finds a year's period by its number, from 1 up. If the year ends before that period would start,
 * this finds its last one. Returns false if there's no such year. */
bool fiscal_period_at(const fiscal_calendar *calendar, fiscal_kind kind, int year_index, int number,
                      fiscal_period *period);

#endif

// The C side of timegm.stet.
// cc: -D_DEFAULT_SOURCE
#include <time.h>
#include "stet.h"

static StetOutcome timegm_midnights(DateList dates, StetOutcome ok(MidnightList result)) {
  MidnightList midnights = {0};
  for (size_t i = 0; i < dates.size; i++) {
    Date date = dates.data[i];
    struct tm fields = {.tm_mon = date.month - 1, .tm_mday = date.day};

    // -1 is also the last second of 1969, but that is no midnight.
    bool overflows = __builtin_sub_overflow(date.year, 1900, &fields.tm_year);
    time_t seconds = overflows ? -1 : timegm(&fields);
    if (seconds == -1) return stet_fail("timegm can't represent the year %d", (int)date.year);

    // timegm has rewritten the fields as a date that exists, and has filled in its weekday.
    Midnight midnight = {
      .date = {.year = fields.tm_year + 1900, .month = fields.tm_mon + 1, .day = fields.tm_mday},
      .weekday = fields.tm_wday,
      .unix_seconds = seconds,
    };
    stet_push(&midnights, midnight);
  }

  return ok(midnights);
}

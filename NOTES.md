# Notes

## Open questions
- **Are the promises about one year, or about all years?** They are taken to be about the year that
  is examined. In another year weekdays fall on other dates, so a weekly job may meet a monthly one
  that it missed in this year, and a job that moved from Monday to Sunday may have 53 runs for 52.
- **May the runs of one job move by different amounts?** It is taken that they may not, so the gaps
  between them stay as they are. A job that overlaps itself is therefore reported, and not cured.

## Rules that must always hold
1. A pinned job never moves.
2. No run of any other job moves further than that job's allowance.
3. Each job keeps exactly the same number of runs.
4. The proposal never raises the peak load on any resource.
5. No job is counted as running on a date that doesn't exist, such as April 31, or on the day that
   such a date rolls forward to.
6. A pileup that is reported is real, and no worse one is left out.

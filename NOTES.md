# Notes

## Open questions
None.

## Rules that must always hold
They are about the year that is examined, and about runs that take what the file says. Rules 1 to 4
also hold when a chain moves, an early start is cured or room is left for overruns.

1. A pinned job never moves.
2. No run of any other job moves further than that job's allowance.
3. Each job keeps exactly the same number of runs.
4. The proposal never raises the peak load on any resource, either in the year or in the year
   together with the week on each side of it.
5. No job is counted as running on a date that doesn't exist, such as April 31, or on the day that
   such a date rolls forward to.
6. A pileup that is reported is real, and no worse one is left out.
7. Each run that starts in the year, before or after it moves, follows the same run of each job that
   it comes after as it did, and is no more too early than it was.
8. Every early start in the report is real, and none is left out.
9. Every figure in the report is for runs that take what the file says, whatever `--overrun` is.
10. Without `--overrun`, or with 0, overruns play no part: they change no report and cost no time.
11. All of a file outside its comments is read, or the file is refused.
12. No proposal stops short of a gain that one move and its pushes would make, unless the search has
    used up its rounds.
13. For every file and percentage, the proposal with `--overrun` is at least as good for typical runs
    as the one that leaving the option out gives, by minutes too early and then by overloads.

## Other rules
- A run holds its resources from its first minute until its length has passed, so another may start
  in the minute that it ends. A load equal to the capacity isn't an overload.
- An overload is an unbroken stretch of minutes over a capacity. Its load and its jobs are those of
  the first minute at its peak, and all of its minutes count toward its pileup's time. So a resource
  that is over its capacity all year gets one row, for its highest load.
- A pileup's row counts each job's runs at its first time only. So `a*2 b` also stands for a later
  `a b*2` with the same load.
- Pileups that tie in load and in time are listed by the order of their resources in the file, and
  then by which comes first.
- A run belongs to the year that it starts in. One that lasts into the year from the one before adds
  to the load, but not to the number of runs.
- The report's figures are for the year's own minutes, but pushing an overload out of the year isn't
  taken for relief. A shift is judged both by the year's minutes and by the minutes that it moves
  them to, and on each resource the worse of the two counts.
- Early starts are judged in the same way: by the runs that were in the year and by those that are
  in it after the shift, and for each job and named job the worse of the two counts.
- All of a job's runs move by one shift, so a job that overlaps itself is reported, and not cured.
- A job that moves over midnight may swap a run at one end of the year for one at the other. A shift
  that would change the count is not offered: in 2027, a Friday job can't move to Thursday.
- A shift is only offered if moving the five fields says it exactly, in every year. So `0 0 1 * *`
  can't move earlier, and `0 23 30 * *` can't move past midnight. Unchanged fields keep their text.
- No shift of more than 7 days is tried, whatever the allowance.
- The search first lowers the minutes too early, summed over all runs and named jobs, even where
  they can't reach zero, and even if overloads grow longer.
- Then it lowers the square of each overload, as a share of capacity, summed over all minutes and
  resources. So it may trade a short, tall pileup for longer, lower ones. Of equally good shifts it
  takes the smallest, and then the later. It goes over the jobs at most 20 times for each of the two,
  and then at most 20 times more to try each move with its pushes.
- A pushed job goes the same way as the job that moves, until runs follow the same runs as before,
  and are no more too early than at that point in the search, or than in the file. Both are tried. It
  goes on past a shift that isn't offered, or that would raise a peak with jobs that are pinned or
  that no links join it to.
- With `--overrun`, the overloads of the longer runs are weighed in the same way, but only settle
  ties in those of typical runs. They count for more than the size of a shift.
- Rule 13 is about the sum over all resources, so one may be worse off if another gains as much. It
  holds for the year's own minutes, so no room is made by bringing an overload or an early start
  back into the year.
- Rule 4 is about the file's lengths. No room is made for an overrun by raising such a peak, but the
  peak that the longer runs would reach may rise.
- Jobs that `after=` links may move together. Of equally good ways to move them, the search takes the
  one whose shifts add up to the least, and then the later.
- A job only pushes jobs that come after it or before it, directly or through others. An unrelated
  job isn't moved aside to make room for a cure, so a peak that would rise can leave an early start.
- A frequent job that keeps step with another may move by a whole number of its own intervals. It's
  then listed with that shift, though its schedule reads the same.
- A peak can't rise even on a resource that has capacity to spare.
- Names are case-sensitive, have no spaces or `#`, and are unique among jobs and among resources. A
  resource's name has no comma or colon.
- Only a file's first mistake is reported. Unknown names in `after=` are looked for once every line
  has been read, and circles after that.
- Amounts and capacities are whole numbers from 1 to 2^53. A file is refused if the amount times the
  minutes of a run, summed over a resource's jobs, is more than that. Overruns don't count toward it.
- Shorthands such as `@daily`, and `L`, `?` and `#` in a field, aren't accepted.

# Notes

## Rules that must always hold
They are about the year that is examined, and about runs that take what the file says.

1. A pinned job never moves, and no run of any other job moves further than that job's allowance.
2. Each job keeps exactly the same number of runs.
3. The proposal never raises the peak load on any resource, either in the year or in the year
   together with the week on each side of it. That holds even where there's capacity to spare.
4. Each run that starts in the year, before or after it moves, follows the same run of each job that
   it comes after as it did, and is no more too early than it was.
5. No proposal stops short of a gain that one move and its pushes would make, unless the search has
   used up its rounds.
6. No job is counted as running on a date that doesn't exist, such as April 31, or on the day that
   such a date rolls forward to.
7. Every pileup and early start in the report is real. No worse pileup is left out, and no early
   start is.
8. Overruns never come at the cost of typical runs. For every file and percentage, the proposal with
   `--overrun` is at least as good for them as the one without it, by minutes too early and then by
   overloads, and every figure in the report is about them. With no percentage, or with 0, overruns
   change no report and cost no time.
9. All of a file outside its comments is read, or the file is refused.

## Other rules
These are the ones that neither SPEC.md nor README.md gives.

### Reading the file
- Names are case-sensitive, have no spaces or `#`, and are unique among jobs and among resources. A
  resource's name has no comma or colon.
- Amounts and capacities are whole numbers from 1 to 2^53. A file is refused if the amount times the
  minutes of a run, summed over a resource's jobs, is more than that. Overruns don't count toward it.
- Shorthands such as `@daily`, and `L`, `?` and `#` in a field, aren't accepted.
- Only a file's first mistake is reported. Unknown names in `after=` are looked for once every line
  has been read, and circles after that.

### Runs and pileups
- A run holds its resources from its first minute until its length has passed, so another may start
  in the minute that it ends. A load equal to the capacity isn't an overload.
- A run belongs to the year that it starts in. One that lasts into the year from the one before adds
  to the load, but not to the number of runs.
- An overload's load and jobs are those of the first minute at its peak, so a resource that is over
  its capacity all year gets one row. A row counts each job's runs at its first time only, so `a*2 b`
  also stands for a later `a b*2` with the same load.
- Pileups that tie in load and in time are listed by the order of their resources in the file, and
  then by which comes first.

### Which shifts are offered
- No shift of more than 7 days is tried, whatever the allowance.
- A shift is only offered if moving the five fields says it exactly, in every year. So `0 0 1 * *`
  can't move earlier, and `0 23 30 * *` can't move past midnight. Unchanged fields keep their text.
- A job that moves over midnight may swap a run at one end of the year for one at the other, but only
  if the count stays the same. So in 2027, a Friday job can't move to Thursday.
- A job that overlaps itself is reported and not cured, since all of its runs move by one shift.
- A frequent job that keeps step with another may move by a whole number of its own intervals. It's
  then listed with that shift, though its schedule reads the same.

### Which shifts are chosen
- Shifts are ranked by these measures, for one job or for linked jobs that move together. Less is
  better, and each measure only settles ties in those above it.
  1. The minutes too early, summed over all runs and named jobs, even where they can't reach zero.
  2. The weight of the overloads. A short, tall pileup may be traded for longer, lower ones.
  3. With `--overrun`, the weight of the longer runs' overloads. Their peak may rise, since rule 3 is
     about the file's lengths.
  4. The minutes moved, added up.
  5. The minutes moved earlier, so that the later of two equal shifts wins.
- Pushing an overload or an early start out of the year isn't taken for a gain. A shift is judged
  both by what was in the year before it and by what is in the year after it. The worse of the two
  counts, on each resource and for each job and named job. Rule 8 goes by the year's own minutes, so
  no room is made by bringing an overload or an early start back into the year.
- A job only pushes jobs that come after it or before it, directly or through others. An unrelated
  job isn't moved aside to make room for a cure, so a peak that would rise can leave an early start.
- A pushed job goes the same way as the job that moves, until runs follow the same runs as before,
  and are no more too early than at that point in the search, or than in the file. Both are tried. It
  goes on past a shift that isn't offered, or that would raise a peak with jobs that are pinned or
  that no links join it to.
- The search goes over the jobs at most 20 times to cure early starts, and as many to relieve
  overloads. After each of those, it goes over them at most 20 times more to try each move with its
  pushes.

// What one stage of the search is after. Every goal puts the minutes too early first, and
// none lets a peak rise. They differ in whose strain they count.

// How long runs are taken to be: as the file says, or with the overrun added.
pub type Lengths = typical | overrun

// With `leave_room`, the strain of the longer runs only settles ties in that of typical ones. A
// goal that `spares_typical_runs` also refuses any move that would leave them worse off within the
// year.
pub table Goal     | counts_typical: Bool | counts_overrun: Bool | spares_typical_runs: Bool {
  cure             | false                | false                | false
  relieve          | true                 | false                | false
  relieve_overruns | false                | true                 | false
  leave_room       | true                 | true                 | true
}

// Whether the strain of runs with these lengths counts.
pub fn Goal.counts(self, lengths: Lengths) -> Bool {
  match lengths {
    :typical => @counts_typical
    :overrun => @counts_overrun
  }
}

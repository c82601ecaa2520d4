// How the tests get from a job file to the search's proposal.
import ./calendar { Calendar }
import ./job_file
import ./jobs { Overrun }
import ./proposal { Proposal }
import ./search

pub fn proposal_for(file: Str, overrun: Overrun = 0, year: Int = 2027) -> Proposal {
  search.propose(job_file.parse(file), Calendar.of(year), overrun)
}

// Returns the shifts for 2027 of jobs that are named a, b, c and so on. Each is written as it would
// be after its name, and may use db or disk, which have a capacity of 1, or net, which has 10.
pub fn shifts_for(jobs: [Str], overrun: Overrun = 0) -> List<Int> {
  var file = "resource db 1\nresource disk 1\nresource net 10\n"
  for at, job in jobs { file.add("job {"abcdefgh"[at..at + 1]} {job}\n") }
  proposal_for(file, overrun).shifts
}

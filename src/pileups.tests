import ./job_file
import ./model
import ./samples { SampleJobs, capacities, file_of }

test "pileups are told apart by their jobs, and ranked by their share of the capacity" {
  text = """
    resource net 100
    resource db 1
    job mirror  0 0 * * *    takes=10m uses=net:150 pinned
    job nightly 0 1 * * *    takes=10m uses=db pinned
    job monthly 5 1 1 * *    takes=10m uses=db pinned
    job weekly  0 1 * feb tue takes=3m uses=db pinned
    job slow    0,1 9 1 1 *  takes=2m uses=db:2 pinned
    """
  (workload, calendar) = (job_file.parse(text), Calendar.of(2027))
  found = find(workload, calendar).map(pileup => {
    names = pileup.job_names(workload.jobs, calendar).join(" ")
    "{pileup.load} at {pileup.first}, {pileup.times} for {pileup.minutes}: {names}"
  })

  expect found == [
    "4 at 541, 1 for 3: slow*2",
    "2 at 65, 12 for 60: nightly monthly",
    "2 at 46140, 4 for 12: nightly weekly",
    "150 at 0, 365 for 3650: mirror",
  ]
}

test "the pileups are real, and account for every overloaded minute" (jobs: SampleJobs) {
  (workload, calendar) = (job_file.parse(file_of(jobs)), Calendar.of(2027))
  pileups = find(workload, calendar)
  expect pileups.map(pileup => -F64(pileup.load) / F64(pileup.resource.capacity)).is_sorted()
  for (name, capacity) in capacities {
    loads = model.loads(jobs, jobs.map(job => job.schedule.text()), name, 2027)
    own = pileups.filter(pileup => pileup.resource.name == name)
    expect own.all(pileup => pileup.load == loads[pileup.first] and pileup.load > capacity)
    expect own.sum(pileup => pileup.minutes) == loads.count(each => each > capacity)
    if own.first() is some(worst) { expect worst.load == loads.max() }

    listed = own.map(pileup => (pileup.load, pileup.job_names(workload.jobs, calendar)))
    expect Set.of(listed).size == listed.size
  }
}

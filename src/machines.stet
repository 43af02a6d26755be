// Which jobs get a site's machines.
import ./job { Job }
import ./scenario { MachineCount }

spec fn can_run(each: Job) -> Bool { each.wants_machine() or each.has_spare_work() }

spec fn has_no_repeats(indexes: [Size]) -> Bool {
  every later in 0..indexes.size, earlier in 0..later { indexes[earlier] != indexes[later] }
}

// Returns the indexes of the jobs that run for the next minute, on one machine each. `jobs` has the
// most urgent first. Planned work is served first, and spare work gets what's left.
pub fn share(jobs: [Job], count: MachineCount) -> List<Size> {
  // No more machines are used than the site has, and no job gets two.
  claim result.size <= count
  claim has_no_repeats(result)
  claim every index in result { index < jobs.size and can_run(jobs[index]) }

  // No machine is idle while a job could have it.
  claim every index, each in jobs {
    if can_run(each) and not result.has(index) { result.size == count }
  }

  // Planned work never waits for spare work, nor any job for a less urgent one of its own kind.
  claim every index, each in jobs, other in result {
    if can_run(each) and not result.has(index) {
      if each.wants_machine() == jobs[other].wants_machine() {
        other < index
      } else {
        not each.wants_machine()
      }
    }
  }

  var running = List<Size>()
  for index, each in jobs {
    invariant every at: Size { running.has(at) == (at < index and jobs[at].wants_machine()) }

    if running.size == count { return running }
    if each.wants_machine() { running.push(index) }
  }

  for index, each in jobs {
    invariant every at: Size {
      running.has(at)
        == (at < jobs.size
          and (jobs[at].wants_machine() or (at < index and jobs[at].has_spare_work())))
    }

    if running.size == count { return running }
    if each.has_spare_work() { running.push(index) }
  }

  running
}

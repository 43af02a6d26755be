// Which jobs get a site's machines.
import ./job { Job }
import ./scenario { MachineCount }

// Returns the indexes of the jobs that run for the next minute, on one machine each. `jobs` has the
// most urgent first. Planned work is served first, and spare work gets what's left.
pub fn share(jobs: [Job], count: MachineCount) -> List<Size> {
  var running = List<Size>()
  for index, each in jobs {
    if running.size == count { return running }
    if each.wants_machine() { running.push(index) }
  }

  for index, each in jobs {
    if running.size == count { return running }
    if each.has_spare_work() { running.push(index) }
  }

  running
}

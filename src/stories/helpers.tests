// A story is a small scenario whose right answer is known. These are for the stories that look at
// the run itself. Those that read its report use `samples.report_for`.
import ../base { Reason }
import ../parser
import ../simulation { Simulation, run }

// The window is open from minute 60 to 120, and carries 59 kB of data a minute.
pub fn story(lines: Str) -> Simulation {
  run(parser.parse("window at=1h for=1h rate=2kB/s reserved=1kB/s\n{lines}"), 1)
}

// The least urgent chain, whose planned work outlasts the run. It leaves no machine for spare work,
// so a story's own chain is computed at the base only while its plan says so.
pub const chore =
  "chain chore at=0m size=1PB readers=base due=9d\nstep grind base=40d mainland=1m output=1B"

// Each of the base's decisions but the chore's, as its time, its reason and the split that it
// chose.
pub fn choices_in(ended: Simulation) -> List<(Int, Reason, Int)> {
  ended.base.decisions
    .filter(logged => ended.scenario.setup.chains[logged.decision.chain].name != "chore")
    .map(logged => (Int(logged.at), logged.reason, Int(logged.decision.chosen.split)))
}

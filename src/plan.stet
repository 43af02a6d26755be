// Where a chain is split between the sites, and the rule for changing that.
import ./chain { Stage }
import ./units { Minutes, horizon }

// What one split would lead to from here. `finish` is none if there's no end in sight.
pub data Estimate { finish: Minutes?, link_bytes: Int }

// The base takes the data as far as this stage, and the mainland runs any steps that are left.
pub type Plan { pub readonly split: Stage }

pub spec fn is_sooner(finish: Minutes?, other: Minutes?) -> Bool {
  finish is some(minute) and (if other is some(other_minute) { minute < other_minute })
}

fn Estimate.rank(self) -> Int { @finish else (horizon + 1) }

// A tie goes to the split that sends less, and then to the one that spares the base's machines.
fn best_split(estimates: [Estimate]) -> Stage {
  require estimates.size > 0
  claim result < estimates.size
  claim every other in estimates { not is_sooner(other.finish, estimates[result].finish) }

  estimates.find_min_by(each => (each.rank(), each.link_bytes)) else panic("there is an estimate")
}

// `estimates` has one for each split.
pub fn Plan.new(estimates: [Estimate]) -> Plan {
  require estimates.size > 0
  claim every other in estimates { not is_sooner(other.finish, estimates[result.split].finish) }

  Plan { split: best_split(estimates) }
}

pub fn Plan.revise(edit self, estimates: [Estimate]) {
  require @split < estimates.size

  // A plan changes only if its estimated finish improves.
  claim @split == old @split or is_sooner(estimates[@split].finish, estimates[old @split].finish)

  // Readers aren't kept waiting for a plan when a quicker one is known.
  claim every other in estimates { not is_sooner(other.finish, estimates[@split].finish) }

  best = best_split(estimates)
  if estimates[best].rank() < estimates[@split].rank() { @split = best }
}

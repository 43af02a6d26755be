// What had become of a chain when the run ended, and how the report adds that up.
import ./chain { Chain }
import ./units { Minutes }

pub table Verdict | text: Str {
  on_time         | "on time"
  late            | "late"
  overdue         | "overdue"
  expired         | "expired"
  unfinished      | "unfinished"
}

pub data Fate {
  verdict: Verdict,
  reached: Minutes? = none,  // when the result reached its readers
  wait: Int? = none,         // from collection until then, or until the run's end if it's overdue
}

pub fn Fate.new(subject: Chain, reached: Minutes?, run_end: Minutes) -> Fate {
  // A missed deadline never looks healthy.
  claim if result.verdict == :unfinished {
    reached is none and run_end < subject.collected + subject.due
  }

  claim (result.verdict == :on_time)
    == (reached is some(at) and at <= subject.collected + subject.due)

  if reached is some(minute) {
    verdict: Verdict = if minute <= subject.deadline() { :on_time } else { :late }
    return Fate { verdict, reached, wait: minute - subject.collected }
  }

  if subject.expires_by(run_end) { return Fate { verdict: :expired } }
  if run_end < subject.deadline() { return Fate { verdict: :unfinished } }
  Fate { verdict: :overdue, wait: run_end - subject.collected }
}

// The fates of several chains.
pub type Tally {
  counts: List<Int> = List.filled(Verdict.all.size, 0),
  pub readonly longest_wait: Int? = none,
}

pub fn Tally.new() -> Tally { Tally {} }

pub fn Tally.add(edit self, added: Fate) {
  @counts[Int(added.verdict)] += 1
  if added.wait is some(wait) { @longest_wait = max(@longest_wait else wait, wait) }
}

pub fn Tally.count(self, verdict: Verdict) -> Int { @counts[Int(verdict)] }

pub fn Tally.total(self) -> Int { @counts.sum() }

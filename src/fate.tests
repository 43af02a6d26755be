import ./samples { two_steps }

// The chain is collected at minute 10, is due at 70 and expires at 110.
fn fate_at(reached: Minutes?, run_end: Minutes) -> (Verdict, Int?) {
  found = Fate(Chain { ..two_steps(:base), collected: 10, due: 60, expires: 100 }, reached, run_end)
  (found.verdict, found.wait)
}

test fate_at {
  70, 200   => (:on_time, 60)
  71, 200   => (:late, 61)
  none, 69  => (:unfinished, none)
  none, 70  => (:overdue, 60)
  none, 109 => (:overdue, 99)
  none, 110 => (:expired, none)
}

import ./samples { job_at_base }

// A split of 0 leaves the base only spare work, and any other gives it planned work.
fn shared_by_splits(splits: List<Size>, count: MachineCount) -> List<Size> {
  share(splits.map(split => job_at_base(:base, split)), count)
}

test shared_by_splits {
  [], 1           => []
  [0, 0], 1       => [0]
  [0, 1], 1       => [1]
  [0, 1, 0, 2], 3 => [1, 3, 0]
  [1, 0], 5       => [0, 1]
}

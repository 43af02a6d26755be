test "the readers' site publishes the first copy, wherever it was computed" {
  first = Publication { chain: 0, at: 5, computed_at: each(Site.all) }
  var ledger = Ledger(:base, [:base])
  expect ledger.offer(first)
  expect not ledger.offer(Publication { ..first, computed_at: first.computed_at.other() })
  expect ledger.entries == [first]
}

test "the other site publishes nothing" {
  var ledger = Ledger(:mainland, [:base])
  expect not ledger.offer(Publication { chain: 0, at: 5, computed_at: :mainland })
  expect not ledger.has(0)
}

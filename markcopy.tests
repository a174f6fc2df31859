// The memory that a new heap asks for. This looks inside the package, as the tests in tests/ can't.

import sim

test "the budget accounts for every byte that a heap asks its host for" {
  limit = each(15_000, 20_000, 1 << 20)
  options = Options { block_bytes: each(16, 4096) }
  budget = Budget.new(limit, options)

  // The test runner allocates to follow a port's call, and a new heap makes one.
  runners = sim.bytes_allocated(() => { _ = first_epoch() })
  taken = sim.bytes_allocated(() => { _ = Heap.new(limit, options) }) - runners

  // A list may be given room for four items when it has fewer, which the record's allowance covers.
  if budget.block_count >= 4 { expect taken == budget.total_bytes() - budgets.record_bytes }
  with_record = sim.bytes_allocated(() => { _ = Box.of(Heap.new(limit, options)) }) - runners
  expect taken < with_record <= budget.total_bytes()
}

test "by default, over 95% of the limit is left for objects" {
  budget = Budget.new(each(4 << 20, 256 << 20, 16 << 30))
  usable = (budget.block_count - budget.reserve_blocks) * budget.block_bytes
  expect usable * 100 > budget.limit_bytes * 95
}

test "the smallest heap has one block for objects and one in reserve" {
  options = Options {
    block_bytes: 16,
    reserve_bytes: 0,
    notes_bytes: 0,
    root_count: 1,
    mark_stack_size: 0,
  }

  least = 1024 + 4 + 2 * (16 + 60)
  budget = Budget.new(least, options)
  expect budget.block_count == 2 and budget.reserve_blocks == 1 and budget.total_bytes() == least
  expect Budget.new(least - 1, options) fails :too_small
}

test "the reserve and the notes are rounded down" {
  budget = Budget.new(1 << 20, Options { block_bytes: 1024, reserve_bytes: 3071, notes_bytes: 191 })
  expect budget.reserve_blocks == 2 and budget.notes_bytes == 128
}

expect Budget.new(each(Int.min_value(), -1, 0)) fails :too_small
expect Budget.new(each((16 << 30) + 1, Int.max_value())) fails :too_large
expect Budget.new(1 << 20, Options { notes_bytes: 1 << 56, root_count: 1 << 56 }) fails :too_small
expect Budget.new(1 << 20, Options { reserve_bytes: 1 << 20 }) fails :too_small

test "by default, over 95% of the limit is left for objects" {
  budget = Budget.new(each(4 << 20, 256 << 20, 16 << 30))
  usable = (budget.block_count - budget.reserve_blocks) * budget.block_bytes
  expect usable * 100 > budget.limit_bytes * 95
}

test "the smallest heap has one block for objects and one in reserve" {
  options = Options {
    block_bytes: 16,
    reserve_bytes: 0,
    notes_bytes: 0,
    root_count: 1,
    mark_stack_size: 0,
  }

  least = 1024 + 4 + 2 * (16 + 60)
  budget = Budget.new(least, options)
  expect budget.block_count == 2 and budget.reserve_blocks == 1 and budget.total_bytes() == least
  expect Budget.new(least - 1, options) fails :too_small
}

test "the smallest limit for the default options is 73,208 bytes" {
  budget = Budget.new(73_208)
  expect budget.block_count == 2 and budget.reserve_blocks == 1
  expect budget.notes_bytes == 1408 and budget.mark_stack_size == 1024
  expect budget.total_bytes() == 73_208
  expect Budget.new(73_207) fails :too_small
}

test "a limit that's refused says why" {
  expect "{BadLimit.too_small}"
    == "the limit leaves no block for objects after the reserve and the bookkeeping"
  expect "{BadLimit.too_large}"
    == "the limit is over 16 GiB, which is all that a 32-bit reference can reach"
}

test "the reserve and the notes are rounded down" {
  budget = Budget.new(1 << 20, Options { block_bytes: 1024, reserve_bytes: 3071, notes_bytes: 191 })
  expect budget.reserve_blocks == 2 and budget.notes_bytes == 128
}

expect Budget.new(each(Int.min_value(), -1, 0)) fails :too_small
expect Budget.new(each((16 << 30) + 1, Int.max_value())) fails :too_large
expect Budget.new(1 << 20, Options { notes_bytes: 1 << 56, root_count: 1 << 56 }) fails :too_small
expect Budget.new(1 << 20, Options { reserve_bytes: 1 << 20 }) fails :too_small

// The bytes of notes, the entries of mark stack and the blocks that these requests get.
fn granted(limit_bytes: Int, notes_bytes: Size, mark_stack_size: Size) -> (Int, Int, Int) {
  budget = Budget.new(limit_bytes, Options { notes_bytes, mark_stack_size })
  (budget.notes_bytes, budget.mark_stack_size, budget.block_count)
}

test "from 16 MiB up, the notes and the mark stack each get 1/1024 of the limit, rounded down" {
  expect granted(16_777_215, 0, 0) == (0, 0, 511)
  expect granted(16_777_216, 0, 0) == (16_384, 4096, 510)
  expect granted(16_777_216, 16_448, 4097) == (16_448, 4097, 510)
  expect granted(100_000_000, 0, 0) == (97_600, 24_414, 3040)
}

test "the least notes and mark stack can leave no room for a reserve" {
  options = Options { notes_bytes: 0, mark_stack_size: 0 }
  budget = Budget.new(16_777_216, Options { ..options, reserve_bytes: 16_678_912 })
  expect budget.reserve_blocks == 509
  expect Budget.new(16_777_216, Options { ..options, reserve_bytes: 16_711_680 }) fails :too_small
}

test "the defaults are above those least sizes" {
  budget = Budget.new(256 << 20)
  expect budget.block_count == 7972 and budget.reserve_blocks == 163
  expect budget.notes_bytes == 5_368_704 and budget.mark_stack_size == 335_544
}

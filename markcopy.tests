// A heap of `block_count` blocks of 16 words, of which one is the reserve.
fn small_heap(block_count: Int, notes_bytes: Size = 0) -> Heap {
  options = Options {
    block_bytes: 64,
    reserve_bytes: 64,
    notes_bytes,
    root_count: 8,
    mark_stack_size: 8,
  }

  heap = Heap.new(1024 + 64 + notes_bytes + block_count * (64 + 36), options)
  expect heap.budget.block_count == block_count
  heap
}

test "a new object is blank, and keeps what's written to it" {
  var heap = small_heap(2)
  pair = heap.allocate(2, 3)
  leaf = heap.allocate(0, 0)
  expect heap.ref_count(pair) == 2 and heap.ref(pair, 1) is none and heap.payload(pair) == [0, 0, 0]
  expect heap.root(7) is none

  heap.set_ref(pair, 1, leaf)
  heap.payload(pair)[2] = 0xffff_ffff
  heap.set_root(7, pair)
  expect heap.ref(pair, 0) is none and heap.ref(pair, 1) == leaf and heap.root(7) == pair
  expect heap.payload(pair) == [0, 0, 0xffff_ffff] and heap.payload(leaf).is_empty()
}

test "an object never spans two blocks" {
  var heap = small_heap(4)
  blocks = [9, 5, 10, 5].map(payload_words => heap.block_of(heap.allocate(0, payload_words)))
  expect blocks == [0, 0, 1, 2]
  expect [0, 1, 2, 3].map(block => heap.used_bytes_in(block)) == [64, 44, 24, 0]
  expect heap.allocate(8, 8) fails :larger_than_block
  expect heap.allocate(1 << 56, 1 << 56) fails :larger_than_block
}

test "allocation leaves the reserve alone" {
  var heap = small_heap(2)
  _ = heap.allocate(0, 13)
  expect heap.allocate(0, 2) fails :full
  expect heap.allocate(0, 1) succeeds
  expect heap.allocate(0, 0) fails :full
  expect heap.free_blocks() == 1
}

// Changing the reserve of a running heap, as an importer sees it.

import markcopy { BadReserve, Heap, Ref }
import ./helpers { roomy_heap }

// It takes just one block.
fn filler(edit heap: Heap) -> Ref { heap.allocate(0, 15) }

// Makes this many fillers, and expects the next to fail as full.
fn fill_up(edit heap: Heap, count: Size) -> List<Ref> {
  made = List.filled_by(count, _ => filler(edit heap))
  expect filler(edit heap) fails :full
  made
}

test "a lower reserve makes room at once, and keeps the objects and their Refs" {
  var heap = roomy_heap()
  first = fill_up(edit heap, 7)
  for i, ref in first { heap.payload(ref).fill(u32(i + 1)) }
  total = heap.budget.total_bytes()

  heap.set_reserve(64)
  expect heap.budget.block_count == 10 and heap.budget.reserve_blocks == 1
  expect heap.budget.total_bytes() == total
  _ = fill_up(edit heap, 2)
  expect heap.free_blocks() == 1
  for i, ref in first { expect heap.payload(ref) == List.filled(15, u32(i + 1)) }
}

test "a reserve is rounded down, is at least one block, and leaves one for objects" {
  var heap = roomy_heap()
  for (bytes, blocks) in [(0, 1), (63, 1), (127, 1), (128, 2), (639, 9)] {
    heap.set_reserve(bytes)
    expect heap.budget.reserve_blocks == blocks
  }

  for bytes in [640, 1 << 40, 1 << 56] {
    expect heap.set_reserve(bytes) fails :too_large
    expect heap.budget.reserve_blocks == 9
  }
}

test "a higher reserve makes the heap full sooner" {
  var heap = roomy_heap()
  for _ in 0..2 { _ = filler(edit heap) }
  heap.set_reserve(320)
  _ = fill_up(edit heap, 3)
  expect heap.free_blocks() == 5
}

test "the reserve decides which objects are too large for the heap" {
  var heap = roomy_heap()
  expect heap.allocate(0, 112) fails :larger_than_heap

  (reserve_bytes, largest) = each((64, 143), (320, 79))
  heap.set_reserve(reserve_bytes)
  expect heap.allocate(0, largest + 1) fails :larger_than_heap
  expect heap.allocate(0, largest) succeeds
}

test "a reserve lasts through collections, until it's set again" {
  var heap = roomy_heap()
  for i, ref in fill_up(edit heap, 7) { heap.set_root(i, ref) }
  expect heap.collect().passes == 3

  heap.set_reserve(64)
  for i, ref in fill_up(edit heap, 2) { heap.set_root(7 + i, ref) }
  kept = heap.collect()
  expect kept.passes == 9 and kept.live_bytes == 576 and kept.freed_blocks == 0

  for i in 2..9 { heap.set_root(i, none) }
  freed = heap.collect()
  expect freed.passes == 1 and freed.live_bytes == 128 and freed.freed_blocks == 7
  expect heap.budget.reserve_blocks == 1

  heap.set_reserve(192)
  _ = fill_up(edit heap, 5)
}

test "a reserve that isn't free is refused, until a collection frees it" {
  var heap = roomy_heap()
  heap.set_reserve(64)
  garbage = fill_up(edit heap, 9)
  budget = heap.budget
  expect heap.set_reserve(each(128, 192, 639)) fails :not_free
  expect heap.set_reserve(640) fails :too_large
  expect heap.budget == budget and heap.free_blocks() == 1 and heap.payload_words(garbage[8]) == 15

  _ = heap.collect()
  expect heap.set_reserve(639) succeeds
}

test "the reserve can take every free block, and small objects go on filling theirs" {
  var heap = roomy_heap()
  _ = heap.allocate(0, 31)
  first = heap.allocate(0, 7)
  expect heap.set_reserve(8 * 64) fails :not_free
  heap.set_reserve(7 * 64)
  expect heap.block_of(heap.allocate(0, 7)) == heap.block_of(first)
  expect heap.allocate(0, 0) fails :full
}

test "a refusal says why" {
  expect "{BadReserve.too_large}" == "the reserve would leave no block for objects"
  expect "{BadReserve.not_free}" == "the reserve is more than the blocks that are free"
}

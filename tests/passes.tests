// A collection's passes, and the peaks that they report.

import ./helpers { fill_with_list, listed, roomy_heap, small_heap }

test "each pass reuses the blocks that the last one emptied, so the windows grow" {
  var heap = small_heap(15)
  numbers = fill_with_list(edit heap, keep_every: 2)
  var windows = List<(Int, Int)>()
  report = heap.collect_watching((between, pass) => {
    windows.push((pass.released_blocks, pass.copied_bytes))
    expect listed(between) == numbers
  })

  expect windows == [(2, 64), (4, 128), (8, 256)]
  expect report.passes == 3 and report.live_bytes == 7 * 64 and report.freed_blocks == 7
}

test "a heap that's all live is collected with one spare block" {
  var heap = small_heap(15)
  numbers = fill_with_list(edit heap, keep_every: 1)
  report = heap.collect()
  expect report.passes == 14 and report.freed_blocks == 0 and listed(heap) == numbers
  expect heap.allocate(0, 0) fails :full
}

test "a heap that's all garbage needs no pass, and its memory comes back blank" {
  var heap = small_heap(15)
  expect heap.collect().passes == 0
  _ = fill_with_list(edit heap, keep_every: 1)
  heap.set_root(0, none)
  report = heap.collect()
  expect report.passes == 0 and report.live_bytes == 0 and report.freed_blocks == 14

  fresh = heap.allocate(3, 12)
  expect heap.ref(fresh, each(0..3)) is none and heap.payload(fresh).all(word => word == 0)
}

test "a heap with no roots keeps nothing" {
  var heap = roomy_heap(root_count: 0), watched = 0
  expect heap.budget.limit_bytes == 6424
  cycle = heap.allocate(1, 0)
  heap.set_ref(cycle, 0, cycle)
  _ = heap.allocate(0, 20)

  report = heap.collect_watching((_, _) => { watched += 1 })
  expect report.passes == 0 and report.live_bytes == 0 and report.freed_blocks == 3
  expect report.peak_bytes == 1880 and watched == 0 and heap.free_blocks() == 10
}

test "the peak counts the window's copies and the notes" {
  var heap = small_heap(15, notes_bytes: 20 * 64)
  expect heap.collect().peak_bytes == heap.budget.table_bytes()
  _ = fill_with_list(edit heap, keep_every: 1)
  expect heap.collect().peak_bytes == heap.budget.table_bytes() + 15 * 64 + 13 * 64
  heap.set_root(0, none)
  expect heap.collect().peak_bytes == heap.budget.table_bytes() + 14 * 64
}

test "each pass reports its own peak, which has the whole pool in it if the notes overflowed" {
  var heap = small_heap(8, notes_bytes: 3 * 64), chunks = List<Int>()
  _ = fill_with_list(edit heap, keep_every: 1)
  report = heap.collect_watching((between, pass) => {
    chunks.push((pass.peak_bytes - between.budget.table_bytes()) / 64 - 8)
  })

  // Six blocks need a chunk each. The fourth pass rescans, and takes notes for the last two.
  expect chunks == [3, 2, 1, 2, 2, 1, 0]
  expect report.peak_bytes == heap.budget.limit_bytes
}

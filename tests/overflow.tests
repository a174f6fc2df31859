// Collections that overflow the notes or the mark stack.

import markcopy { Heap, Options }
import ./helpers { fill_with_list, listed, rooted, small_heap }

// Each of the first 13 blocks is referred to from the next, and so needs a chunk of notes.
fn rescans_with(chunks: Size) -> Int {
  var heap = small_heap(15, notes_bytes: chunks * 64)
  numbers = fill_with_list(edit heap, keep_every: 1)
  heap.collect_watching((between, _) => { expect listed(between) == numbers }).rescans
}

// A rescan repairs one window, and leaves notes for as many more as there are chunks.
test rescans_with {
  13 => 0
  12 => 1
  3  => 3
  1  => 6
  0  => 13
}

test "notes that overflow while a copy is scanned also fall back to a rescan" {
  var heap = small_heap(5, notes_bytes: 64)
  holder = heap.allocate(3, 12)
  heap.set_root(0, holder)
  for i in 0..3 {
    target = heap.allocate(0, 15)
    heap.payload(target)[0] = u32(i + 1)
    heap.set_ref(holder, i, target)
  }

  var rescanned = List<Bool>()
  _ = heap.collect_watching((between, pass) => {
    rescanned.push(pass.rescanned)
    moved = rooted(between, 0)
    for i in 0..3 {
      expect between.ref(moved, i) is some(target) and between.payload(target)[0] == i + 1
    }
  })

  expect rescanned == [false, false, true, false]
}

// Its references overflow the mark stack, and fill many of a scan's batches.
test "the largest array that fits in a block keeps all of its items" {
  var heap =
    Heap.new(2 << 20, Options { block_bytes: 128 << 10, notes_bytes: each(0, 4096, 1 << 19) })
  array = heap.allocate(32_767, 0)
  heap.set_root(0, array)
  for i in 0..32_767 {
    _ = heap.allocate(0, i % 3)
    item = heap.allocate(1, 1)
    heap.payload(item)[0] = u32(i)
    heap.set_ref(item, 0, array)
    heap.set_ref(array, i, item)
  }

  expect heap.collect().live_bytes == (128 << 10) + 32_767 * 12
  moved = rooted(heap, 0)
  for i in 0..32_767 {
    item = heap.ref(moved, i) else panic("every item is set")
    expect heap.payload(item) == [u32(i)] and heap.ref(item, 0) == moved
  }
}

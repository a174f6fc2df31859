// Making small objects, and reading and writing them.

import markcopy { NoRoom }
import ./helpers { roomy_heap, rooted, small_heap }

test "a new object is blank, and keeps what's written to it" {
  var heap = small_heap(2)
  pair = heap.allocate(2, 3)
  leaf = heap.allocate(0, 0)
  expect heap.ref_count(pair) == 2 and heap.ref(pair, 1) is none and heap.payload(pair) == [0, 0, 0]
  expect heap.root(7) is none

  heap.set_ref(pair, 1, leaf)
  heap.payload(pair)[2] = 0xffff_ffff
  heap.set_root(7, pair)
  expect heap.ref(pair, 0) is none and heap.ref(pair, 1) == leaf and heap.root(7) == pair
  expect heap.payload(pair) == [0, 0, 0xffff_ffff] and heap.payload(leaf).is_empty()
}

test "a payload can be read and written by the word, and by the stretch" {
  var heap = small_heap(2)
  (first, second) = (heap.allocate(2, 3), heap.allocate(1, 8))
  expect heap.payload_words(first) == 3 and heap.payload_words(second) == 8

  heap.set_word(first, 0, 7)
  heap.stretch(first, 1).copy_from([8, 9])
  expect heap.payload(first) == [7, 8, 9] and heap.word(first, 2) == 9
  expect heap.stretch(first, 0) == [7, 8, 9] and heap.stretch(second, 7) == [0]
  expect heap.ref(first, 1) is none and heap.ref(second, 0) is none
}

test "an object that fits in a block never spans two" {
  var heap = small_heap(4)
  blocks = [9, 5, 10, 5].map(payload_words => heap.block_of(heap.allocate(0, payload_words)))
  expect blocks == [0, 0, 1, 2]
  expect [0, 1, 2, 3].map(block => heap.used_bytes_in(block)) == [64, 44, 24, 0]
  expect heap.allocate(8, 8) fails :full
  expect heap.allocate(1 << 56, 1 << 56) fails :larger_than_heap
}

test "allocation leaves the reserve alone" {
  var heap = small_heap(2)
  _ = heap.allocate(0, 13)
  expect heap.allocate(0, 2) fails :full
  expect heap.allocate(0, 1) succeeds
  expect heap.allocate(0, 0) fails :full
  expect heap.free_blocks() == 1
}

test "an allocation that fails says why" {
  expect "{NoRoom.full}" == "the heap is full"
  expect "{NoRoom.larger_than_heap}"
    == "the object is too large for the heap, even when that's empty"
}

test "after a collection, objects go on filling the last survivor's block" {
  var heap = roomy_heap()
  _ = heap.allocate(0, 7)
  made = heap.allocate(1, 2)
  heap.set_ref(made, 0, made)
  heap.set_root(0, made)
  heap.set_root(15, made)

  report = heap.collect()
  expect report.passes == 1 and report.live_bytes == 16 and report.freed_blocks == 0
  expect report.peak_bytes == 1880
  survivor = rooted(heap, 0)
  expect heap.root(15) == survivor and heap.ref(survivor, 0) == survivor

  block = heap.block_of(heap.allocate(0, 11))
  expect block == heap.block_of(survivor)
  expect heap.used_bytes_in(block) == 64 and heap.free_blocks() == 9
}

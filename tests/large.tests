// Objects that are larger than a block, as an importer sees them.

import markcopy { Heap, Ref }
import ./helpers { Call, bad_ref, bad_slot, bad_word, refusal, roomy_heap, rooted, small_heap }

fn words(heap: Heap, holder: Ref) -> List<u32> {
  List.filled_by(heap.payload_words(holder), i => heap.word(holder, i))
}

fn used_after_making(payload_words: Size) -> List<Int> {
  var heap = roomy_heap(reserve_bytes: 64)
  expect heap.block_of(heap.allocate(0, payload_words)) == 0
  used = List.filled_by(10, block => heap.used_bytes_in(block)).filter(bytes => bytes > 0)
  expect heap.free_blocks() == 10 - used.size
  used
}

test used_after_making {
  15  => [64]
  16  => [64, 4]
  143 => [64, 64, 64, 64, 64, 64, 64, 64, 64]
}

test "an object that even an empty heap couldn't hold is too large for the heap" {
  var heap = roomy_heap(reserve_bytes: 64)
  if each(false, true) { _ = heap.allocate(0, 143) }
  free = heap.free_blocks()
  expect heap.allocate(0, 144) fails :larger_than_heap
  expect heap.allocate(1 << 40, 0) fails :larger_than_heap
  expect heap.free_blocks() == free
}

test "small objects go on filling their block after a large one is made" {
  var heap = roomy_heap(reserve_bytes: 64)
  first = heap.allocate(0, 0)
  expect heap.allocate(0, 143) fails :full
  expect heap.allocate(0, 127) succeeds
  second = heap.allocate(0, 0)
  expect heap.block_of(second) == heap.block_of(first) and heap.free_blocks() == 1
}

// Leaves two large objects in the roots, with free blocks between them and after them.
fn scattered_heap() -> Heap {
  var heap = roomy_heap(reserve_bytes: 64)
  objects = List.filled_by(4, _ => heap.allocate(0, 31))
  for holder in objects {
    for i in 0..31 { heap.set_word(holder, i, 0xffff_ffff) }
  }

  heap.set_root(0, objects[0])
  heap.set_root(1, objects[2])
  blocks = [heap.block_of(objects[0]), heap.block_of(objects[2])]
  report = heap.collect()
  expect report.passes == 0 and report.live_bytes == 256 and report.freed_blocks == 4
  expect [heap.block_of(rooted(heap, 0)), heap.block_of(rooted(heap, 1))] == blocks
  heap
}

test "a large object is made of scattered blocks" {
  var heap = scattered_heap()
  expect heap.allocate(0, 80) fails :full
  holder = heap.allocate(0, 79)
  expect words(heap, holder) == List.filled(79, u32(0))

  for i in 0..79 { heap.set_word(holder, i, u32(i)) }
  expect words(heap, holder) == List.filled_by(79, i => u32(i))
  expect words(heap, rooted(heap, each(0, 1))) == List.filled(31, u32(0xffff_ffff))
  for (from, size) in [(0, 15), (15, 16), (20, 11), (78, 1)] {
    expect heap.stretch(holder, from) == List.filled_by(size, i => u32(from + i))
  }
}

test "a payload can begin in a later block than its header" {
  var heap = roomy_heap()
  holder = heap.allocate(20, 20)
  expect [0, 1, 2].map(block => heap.used_bytes_in(block)) == [64, 64, 36]
  expect heap.stretch(holder, 0).size == 11 and heap.stretch(holder, 11).size == 9

  heap.stretch(holder, 0).fill(1)
  heap.stretch(holder, 11).fill(2)
  expect heap.word(holder, 10) == 1 and heap.word(holder, 11) == 2
  for i in 0..20 { expect heap.ref(holder, i) is none }
}

// The object has 79 words of payload, and no references.
fn refusal_of(call: Call, index: Size) -> Text? {
  refusal(() => {
    var heap = scattered_heap()
    holder = heap.allocate(0, 79)
    call.make(edit heap, holder, other: holder, index: index)
  })
}

const large_payload =
  "a large object's payload isn't in one piece, so use `stretch`, `word` or `set_word`"

test refusal_of {
  :word, 79          => bad_word
  :set_word, 79      => bad_word
  :stretch, 79       => bad_word
  :ref, 0            => bad_slot
  :set_ref_holder, 0 => bad_slot
  :payload, 0        => large_payload
}

test "a table's references are right after each pass, by notes or by rescanning" {
  is_ample = each(true, false)
  var heap = if is_ample {
    roomy_heap(reserve_bytes: 64)
  } else {
    small_heap(10, mark_stack_size: 0)
  }

  made = heap.allocate(40, 0)
  heap.set_root(0, made)
  for k in 0..12 {
    item = heap.allocate(1, 6)
    heap.payload(item).fill(u32(k))
    heap.set_ref(item, 0, made)
    if k % 2 == 0 { heap.set_ref(made, 3 * k + 9, item) }
  }

  var copied = List<Int>()
  report = heap.collect_watching((between, pass) => {
    copied.push(pass.copied_bytes)
    holder = rooted(between, 0)
    expect between.ref_count(holder) == 40 and pass.rescanned != is_ample
    for slot in 0..40 {
      if [9, 15, 21, 27, 33, 39].find(slot) is some(i) {
        item = between.ref(holder, slot) else panic("the slot is set")
        expect words(between, item) == List.filled(6, u32(2 * i)) and between.ref(item, 0) == holder
      } else {
        expect between.ref(holder, slot) is none
      }
    }
  })

  expect copied == [64, 128]
  expect report.passes == 2 and report.live_bytes == 356 and report.freed_blocks == 3
  expect report.peak_bytes >= 10 * 64 + heap.budget.table_bytes()
}

// Makes two large objects that refer to each other, and roots a small one that refers to the first.
fn make_cycle(edit heap: Heap) -> List<Ref> {
  (first, second, small) = (heap.allocate(20, 0), heap.allocate(20, 0), heap.allocate(1, 0))
  heap.set_ref(first, 19, second)
  heap.set_ref(second, 19, first)
  heap.set_ref(small, 0, first)
  heap.set_root(0, small)
  [first, second]
}

test "a cycle of large objects is kept until nothing reaches it" {
  var heap = roomy_heap(reserve_bytes: 64)
  _ = make_cycle(edit heap)
  kept = heap.collect()
  expect kept.passes == 1 and kept.live_bytes == 176 and kept.freed_blocks == 0

  heap.set_root(0, none)
  freed = heap.collect()
  expect freed.passes == 0 and freed.live_bytes == 0 and freed.freed_blocks == 5
  expect heap.free_blocks() == 10
}

test "a Ref to a large object expires, though the object doesn't move" {
  which = each(0, 1)
  message = refusal(() => {
    var heap = roomy_heap(reserve_bytes: 64)
    cycle = make_cycle(edit heap)
    _ = heap.collect()
    _ = heap.ref_count(cycle[which])
  })

  expect message == bad_ref
}

// The heaps and the helpers that the package's tests share.

import markcopy { BadLimit, Heap, NoRoom, Options, Ref }
import runtime
import sim
import tasks

// A heap of 20 small blocks can't need this many notes.
pub const ample_notes_bytes = 4096

// A heap of just `block_count` blocks of 16 words. By default, one of them is the reserve, and it
// has no notes.
pub fn small_heap(
  block_count: Int,
  notes_bytes: Size = 0,
  reserve_bytes: Size = 64,
  root_count: Size = 8,
  mark_stack_size: Size = 8,
) -> Heap {
  // The limit pays for the Heap record, the notes, a word for each root and each entry of the mark
  // stack, and each block with its share of the tables.
  (record_bytes, block_bytes, table_bytes) = (1024, 64, 60)
  limit_bytes = record_bytes
    + notes_bytes
    + (root_count + mark_stack_size) * 4
    + block_count * (block_bytes + table_bytes)

  options = Options { block_bytes, reserve_bytes, notes_bytes, root_count, mark_stack_size }
  heap = Heap.new(limit_bytes, options)
  expect heap.budget.block_count == block_count
  expect heap.budget.reserve_blocks == max(1, reserve_bytes / block_bytes)
  heap
}

// A small heap of ten blocks, with ample notes. By default, three of them are the reserve.
pub fn roomy_heap(reserve_bytes: Size = 192, root_count: Size = 16) -> Heap {
  small_heap(10, ample_notes_bytes, reserve_bytes, root_count, mark_stack_size: 16)
}

pub fn rooted(heap: Heap, index: Size) -> Ref { heap.root(index) else panic("the root is set") }

// The message that `misuse` panics with, or none if it's allowed.
pub fn refusal(misuse: fn() fails BadLimit | NoRoom) -> Text? {
  sim.allow_panics(1)
  tasks.isolated(() => misuse()) catch tasks.StopReport(_) { return runtime.last_stop()?.message }
  none
}

pub const bad_ref = "a Ref is from another heap, or was kept across a collection"
pub const bad_slot = "the object has no reference with that index"
pub const bad_word = "the object has no payload word with that index"

// Each place where a heap is given a Ref, and whether an index into its payload comes with it.
pub table Call   | takes_word_index: Bool {
  set_root       | false
  ref_count      | false
  ref            | false
  set_ref_holder | false
  set_ref_target | false
  payload        | false
  payload_words  | false
  word           | true
  set_word       | true
  stretch        | true
  block_of       | false
}

// Makes the call with `tried` in that place. `other` is for a call that takes a second Ref, and
// `index` for one that takes the index of a reference or of a word.
pub fn Call.make(self, edit heap: Heap, tried: Ref, other: Ref, index: Size = 0) {
  match self {
    :set_root => heap.set_root(1, tried)
    :ref_count => _ = heap.ref_count(tried)
    :ref => _ = heap.ref(tried, index)
    :set_ref_holder => heap.set_ref(tried, index, other)
    :set_ref_target => heap.set_ref(other, index, tried)
    :payload => _ = heap.payload(tried).size
    :payload_words => _ = heap.payload_words(tried)
    :word => _ = heap.word(tried, index)
    :set_word => heap.set_word(tried, index, 1)
    :stretch => _ = heap.stretch(tried, index).size
    :block_of => _ = heap.block_of(tried)
  }
}

// Fills the heap with objects of 4 words, and links every `keep_every`th one into a list from root
// 0, newest first. Returns the numbers in that list.
pub fn fill_with_list(edit heap: Heap, keep_every: Int) -> List<u32> {
  var kept = List<u32>(), number: u32 = 0
  loop {
    node = heap.allocate(1, 2) catch _ { return kept.reversed() }
    heap.payload(node)[0] = number
    if number % keep_every == 0 {
      heap.set_ref(node, 0, heap.root(0))
      heap.set_root(0, node)
      kept.push(number)
    }

    number += 1
  }
}

// The numbers in the list that `fill_with_list` made.
pub fn listed(heap: Heap) -> List<u32> {
  var numbers = List<u32>(), next = heap.root(0)
  while next is some(node) {
    numbers.push(heap.payload(node)[0])
    next = heap.ref(node, 0)
  }

  numbers
}

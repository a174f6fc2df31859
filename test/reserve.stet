// Checks a change of reserve at its real size: a full heap uses its reserve, and then goes back.

import markcopy { Heap }

const limit_bytes = 256 << 20
const usual_reserve_bytes = 5_341_184

// With a header and a reference, that's just one block.
const payload_words = 8190

fn check(holds: Bool, what: Str) {
  if not holds { panic("expected {what}") }
}

// Adds to the list in root 0 until the heap is full, and returns how many nodes that took. Each is
// filled with its number, from `first` up.
fn fill(edit heap: Heap, first: Int) -> Int {
  var count = 0
  loop {
    node = heap.allocate(1, payload_words) catch :full { return count }
    heap.payload(node).fill(u32(first + count))
    heap.set_ref(node, 0, heap.root(0))
    heap.set_root(0, node)
    count += 1
  }
}

fn check_list(heap: Heap, size: Int) {
  var next = heap.root(0)
  for number in reverse 0..size {
    node = next else panic("the list ends too soon")
    check(heap.payload(node).count(word => word == number) == payload_words, "a whole payload")
    next = heap.ref(node, 0)
  }

  check(next is none, "the list to end")
}

fn main() {
  var heap = Heap.new(limit_bytes)
  check(fill(edit heap, first: 0) == 7809, "the heap to be full at 7,809")

  heap.set_reserve(0)
  check(fill(edit heap, first: 7809) == 162, "room for 162 more")
  report = heap.collect()
  check(report.passes == 7971 and report.live_bytes == 261_193_728, "a pass for each node")
  check_list(heap, 7971)

  heap.set_root(0, none)
  _ = heap.collect()
  heap.set_reserve(usual_reserve_bytes)
  check(heap.budget.reserve_blocks == 163, "a reserve of 163 blocks")
  check(fill(edit heap, first: 0) == 7809, "the heap to be full at 7,809 again")
}

// What the scripts in this folder share. It has no `main`, so it isn't run as one of them.

import markcopy { Heap, Report }
import unix

pub fn check(holds: Bool, what: Str) {
  if not holds { panic("expected {what}") }
}

// Returns the report and the milliseconds. It's CPU time, so that a busy machine doesn't fail a
// test.
pub fn timed_collection(edit heap: Heap) -> (Report, Int) {
  start = unix.Process.read_clock(:thread)
  report = heap.collect()
  (report, (unix.Process.read_clock(:thread) - start) / 1_000_000)
}

// Adds to the list in root 0 until the heap is full, and returns how many nodes that took. Each
// one's payload is filled with its number, from `first` up.
pub fn fill_with_list(edit heap: Heap, payload_words: Size, first: Int = 0) -> Int {
  var count = 0
  loop {
    node = heap.allocate(1, payload_words) catch :full { return count }

    // A node may be a large object, so this goes by stretches.
    var done = 0
    while done < payload_words {
      edit words = heap.stretch(node, done)
      words.fill(u32(first + count))
      done += words.size
    }

    heap.set_ref(node, 0, heap.root(0))
    heap.set_root(0, node)
    count += 1
  }
}

// Checks that root 0 holds a list of small nodes from `fill_with_list`, numbered from 0.
pub fn check_list(heap: Heap, node_count: Int, payload_words: Size) {
  var next = heap.root(0)
  for number in reverse 0..node_count {
    node = next else panic("the list ends too soon")
    payload = heap.payload(node)
    check(payload.size == payload_words and payload.all(word => word == number), "a whole payload")
    next = heap.ref(node, 0)
  }

  check(next is none, "the list to end")
}

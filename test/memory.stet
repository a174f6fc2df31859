// Checks that a heap's memory is resident once it's made, and that using it takes no more.

import io
import markcopy { Heap }
import unix

const mebibyte = 1 << 20

fn check(holds: Bool, what: Str) {
  if not holds { panic("expected {what}") }
}

// Linux counts the pages when this file is read. Its other figures may lag.
fn resident_bytes() -> Int {
  for line in io.read_text("/proc/self/smaps_rollup").lines() {
    if line.words().list() is ["Rss:", kibibytes, "kB"] {
      return (kibibytes.to_int() else panic("Rss isn't a number")) << 10
    }
  }

  panic("there's no line for Rss")
}

// Adds to the list in root 0 until the heap is full.
fn fill(edit heap: Heap, payload_words: Size) {
  loop {
    node = heap.allocate(1, payload_words) catch :full { return }
    heap.set_ref(node, 0, heap.root(0))
    heap.set_root(0, node)
  }
}

fn check_default_heap() {
  before = resident_bytes()
  var heap = Heap.new(256 * mebibyte)
  made = resident_bytes()
  check(made - before >= 255 * mebibyte, "a new heap to take 255 MiB, not {made - before} bytes")

  heap.set_reserve(0)
  fill(edit heap, payload_words: 6)
  _ = heap.collect()
  more = resident_bytes() - made
  check(more < mebibyte, "using it to take under 1 MiB more, not {more} bytes")

  // This comes last so that the heap isn't freed before it's measured.
  check(heap.free_blocks() == 1, "the list to fill the heap")
}

fn main() {
  if unix.Process.system() is not :linux {
    if Env.get("SKIP_FILE") is some(path) { io.save("{path}", "it needs Linux's /proc") }
    return
  }

  check_default_heap()
}

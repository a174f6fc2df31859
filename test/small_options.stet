// Checks that asking for no notes, or for a small mark stack, doesn't stall a heap of 256 MiB.

import markcopy { Heap, Options, Ref }
import unix

const limit_bytes = 256 << 20
const node_count = 8_322_048
const piece_count = 2000
const items_per_piece = 8000

// How much slower a small mark stack may be than the default one.
const max_slowdown = 5

fn check(holds: Bool, what: Str) {
  if not holds { panic("expected {what}") }
}

fn check_no_notes() {
  var heap = Heap.new(limit_bytes, Options { notes_bytes: 0 }), count = 0
  check(heap.budget.notes_bytes == 262_144, "262,144 bytes of notes")
  check(heap.budget.block_count == 8128, "8,128 blocks")

  heap.set_reserve(0)
  loop {
    node = heap.allocate(1, 6) catch :full { break }
    heap.payload(node).fill(u32(count))
    heap.set_ref(node, 0, heap.root(0))
    heap.set_root(0, node)
    count += 1
  }

  check(count == node_count, "the heap to be full at 8,322,048")
  report = heap.collect()
  check(report.passes == 8127 and report.rescans == 1, "8,127 passes and 1 rescan, not {report}")
  check(report.live_bytes == 266_305_536, "every node to survive")

  var next = heap.root(0)
  for number in reverse 0..node_count {
    node = next else panic("the list ends too soon")
    check(heap.payload(node) == [u32(number); 6], "a whole payload")
    next = heap.ref(node, 0)
  }

  check(next is none, "the list to end")
}

// Makes the array of test/long_array.stet, four times as long.
fn fill_with_array(edit heap: Heap) {
  var items = List<Ref>()
  for _ in 0..piece_count * items_per_piece { items.push(heap.allocate(1, 0)) }

  link = items_per_piece / 2
  for number in 0..piece_count {
    piece = heap.allocate(items_per_piece + 1, 0)
    for i in 0..items_per_piece {
      heap.set_ref(piece, i + Int(i >= link), items[i * piece_count + number])
    }

    heap.set_ref(piece, link, heap.root(0))
    heap.set_root(0, piece)
  }
}

// It's CPU time, so that a busy machine doesn't fail the test.
fn milliseconds_for_array(take heap: Heap) -> Int {
  fill_with_array(edit heap)
  start = unix.Process.read_clock(:thread)
  report = heap.collect()
  nanoseconds = unix.Process.read_clock(:thread) - start
  check(report.live_bytes == 192_016_000, "the pieces and their items to survive")
  nanoseconds / 1_000_000
}

fn check_small_stack() {
  by_default = milliseconds_for_array(Heap.new(limit_bytes))
  heap = Heap.new(limit_bytes, Options { mark_stack_size: 1024 })
  budget = heap.budget
  small = milliseconds_for_array(heap)
  Console.print("{by_default} ms by default, and {small} ms with a mark stack of 1,024")
  check(small <= by_default * max_slowdown, "at most 5 times {by_default} ms, not {small}")
  check(budget.mark_stack_size == 65_536 and budget.block_count == 8005, "a stack of 65,536")
}

fn main() {
  check_small_stack()
  check_no_notes()
}

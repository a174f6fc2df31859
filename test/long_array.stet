// Checks that a long array, kept in linked pieces, doesn't stall a heap with the default options.
// Each piece is wide, and its items are spread over the whole heap.

import markcopy { Heap, Options, Ref }
import unix

const limit_bytes = 64 << 20
const piece_count = 500
const items_per_piece = 8000
const object_count = piece_count * (items_per_piece + 1)

// How much slower than with a mark stack that can't overflow. It's usually under 2.
const max_slowdown = 5

fn fill(edit heap: Heap) {
  var items = List<Ref>()
  for _ in 0..piece_count * items_per_piece { items.push(heap.allocate(1, 0)) }

  // In the middle of a piece, the link is reached when the mark stack is fullest.
  link = items_per_piece / 2
  for number in 0..piece_count {
    piece = heap.allocate(items_per_piece + 1, 0)
    for i in 0..items_per_piece {
      heap.set_ref(piece, i + Int(i >= link), items[i * piece_count + number])
    }

    heap.set_ref(piece, link, heap.root(0))
    heap.set_root(0, piece)
  }
}

// It's CPU time, so that a busy machine doesn't fail the test.
fn milliseconds_to_collect(take heap: Heap) -> Int {
  fill(edit heap)
  start = unix.Process.read_clock(:thread)
  report = heap.collect()
  nanoseconds = unix.Process.read_clock(:thread) - start
  if report.live_bytes != piece_count * (items_per_piece * 12 + 8) { panic("an item was lost") }
  nanoseconds / 1_000_000
}

fn main() -> u8 {
  by_default = milliseconds_to_collect(Heap.new(limit_bytes))
  ample = milliseconds_to_collect(Heap.new(limit_bytes + object_count * 4, Options {
    mark_stack_size: object_count,
  }))

  Console.print("{by_default} ms by default, and {ample} ms with an ample mark stack")
  if by_default <= ample * max_slowdown { 0 } else { 1 }
}

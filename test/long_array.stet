// Checks that a long array doesn't stall a heap whose mark stack overflows. It's kept in linked
// segments, which are small objects. Each is wide, and its items are spread over the whole heap.

import markcopy { Heap, Options, Ref }
import ./helpers { check, timed_collection }

const items_per_segment = 8000

// How much slower a collection may be with the smaller of two mark stacks.
const max_slowdown = 5

fn fill_with_array(edit heap: Heap, segment_count: Size) {
  var items = List<Ref>()
  for _ in 0..segment_count * items_per_segment { items.push(heap.allocate(1, 0)) }

  // In the middle of a segment, the link is reached when the mark stack is fullest.
  link = items_per_segment / 2
  for number in 0..segment_count {
    segment = heap.allocate(items_per_segment + 1, 0)
    for i in 0..items_per_segment {
      heap.set_ref(segment, i + Int(i >= link), items[i * segment_count + number])
    }

    heap.set_ref(segment, link, heap.root(0))
    heap.set_root(0, segment)
  }
}

fn milliseconds_for_array(take heap: Heap, segment_count: Size) -> Int {
  fill_with_array(edit heap, segment_count)
  (report, milliseconds) = timed_collection(edit heap)

  // An item takes 8 bytes, and its slot 4. A segment also has a header and a link.
  live_bytes = segment_count * (items_per_segment * 12 + 8)
  check(report.live_bytes == live_bytes, "the segments and their items to survive")
  milliseconds
}

// Compares the default mark stack with one that can't overflow. It's usually under twice as slow.
fn check_default_stack() {
  (limit_bytes, segment_count) = (64 << 20, 500)
  by_default = milliseconds_for_array(Heap.new(limit_bytes), segment_count)

  object_count = segment_count * (items_per_segment + 1)
  heap = Heap.new(limit_bytes + object_count * 4, Options { mark_stack_size: object_count })
  ample = milliseconds_for_array(heap, segment_count)
  Console.print("{by_default} ms by default, and {ample} ms with an ample mark stack")
  check(by_default <= ample * max_slowdown, "at most 5 times {ample} ms, not {by_default}")
}

// Compares what a request for a small mark stack gets with the default one.
fn check_small_stack() {
  (limit_bytes, segment_count) = (256 << 20, 2000)
  by_default = milliseconds_for_array(Heap.new(limit_bytes), segment_count)

  heap = Heap.new(limit_bytes, Options { mark_stack_size: 1024 })
  budget = heap.budget
  small = milliseconds_for_array(heap, segment_count)
  Console.print("{by_default} ms by default, and {small} ms with a mark stack of 1,024")
  check(small <= by_default * max_slowdown, "at most 5 times {by_default} ms, not {small}")
  check(budget.mark_stack_size == 65_536 and budget.block_count == 8005, "a stack of 65,536")
}

fn main() {
  check_default_stack()
  check_small_stack()
}

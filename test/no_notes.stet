// Checks that asking for no notes doesn't stall a heap of 256 MiB.

import markcopy { Heap, Options }
import ./helpers { check, check_list, fill_with_list }

const limit_bytes = 256 << 20
const node_count = 8_322_048
const payload_words = 6

fn main() {
  var heap = Heap.new(limit_bytes, Options { notes_bytes: 0 })
  check(heap.budget.notes_bytes == 262_144, "262,144 bytes of notes")
  check(heap.budget.block_count == 8128, "8,128 blocks")

  heap.set_reserve(0)
  check(fill_with_list(edit heap, payload_words) == node_count, "the heap to be full at 8,322,048")
  report = heap.collect()
  check(report.passes == 8127 and report.rescans == 1, "8,127 passes and 1 rescan, not {report}")
  check(report.live_bytes == 266_305_536, "every node to survive")
  check_list(heap, node_count, payload_words)
}
